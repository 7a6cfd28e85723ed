#stage { --select: #1479ff; touch-action: none; user-select: none; outline-offset: -2px; }
#stage:not(:focus-visible) { outline: none; }
#stage:not(.sketching) .figures { cursor: move; }
.sketching { cursor: crosshair; }

.onion, .edge, .surround, .trim {
  fill: none;
  pointer-events: none;
  vector-effect: non-scaling-stroke;
}

.trim { stroke: white; }
.trim.dashes { stroke: #17141f; stroke-dasharray: 6 4; }
.onion { stroke: #8d8798; stroke-width: 1.25; stroke-dasharray: 4 3; }
.edge { stroke: var(--select); stroke-width: 1.5; }
.surround { stroke: var(--select); opacity: 0.55; }

.handle { fill: white; stroke: var(--select); stroke-width: 4; cursor: grab; }
.handle.solid { fill: var(--select); stroke: white; }

@media (width < 520px) {
  .handle { scale: 1.7; }
}
