.hatch-ink, .halo { fill: var(--thin); }
.halo, .ring { stroke: var(--thin); }
.halo { stroke-width: calc(26px * var(--mark-scale)); stroke-linejoin: round; opacity: 0.3; }

.ring {
  fill: none;
  stroke-width: calc(5px * var(--mark-scale));
  stroke-dasharray: calc(14px * var(--mark-scale)) calc(9px * var(--mark-scale));
}

.ring-label {
  fill: var(--thin);
  font-size: 34px;
  font-weight: 700;
  text-anchor: middle;
  stroke: white;
  stroke-width: 9;
  stroke-linejoin: round;
  paint-order: stroke;
}

@media (width < 520px) {
  .ring-label { font-size: 42px; }
}
