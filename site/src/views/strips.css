#cross-section {
  width: 100%;
  height: auto;
  border-radius: 4px;
  box-shadow: 0 0 0 1px var(--border);
}

#cross-section text { fill: #17141f; font-size: 6.5px; text-anchor: middle; }
.strip { fill: white; stroke: #d6d0c4; stroke-width: 0.5; }
.strip.current { fill: #ffc61a; }
