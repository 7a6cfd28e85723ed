ul { display: grid; gap: 0.5rem; margin: 0; padding: 0; list-style: none; }
li { display: grid; grid-template-columns: 9.5rem 1fr; gap: 0.5rem; align-items: start; margin: 0; }

li b {
  display: flex;
  gap: 0.4rem;
  align-items: center;
  min-height: 1.75rem;
  overflow-wrap: anywhere;
}

.chips { display: flex; flex-wrap: wrap; gap: 0.3rem; }
.flag.lost { background: var(--thin); color: white; }
.hatched { border: 1px dashed var(--thin); }
.hatched .hatch-sample { width: 0.75rem; height: 0.75rem; }

.hatch-sample {
  flex: none;
  width: 1rem;
  height: 1rem;
  border-radius: 3px;
  forced-color-adjust: none;
  background: repeating-linear-gradient(var(--thin) 0 3px, white 3px 4.5px);
}

.under-stage { min-height: 1.1rem; margin-block: -0.35rem; }
#off-picture { color: var(--foreground); line-height: 1.1rem; overflow-wrap: anywhere; }
#off-picture b { color: var(--thin); }

.hatch-ink, .halo { fill: var(--thin); }
.halo, .ring { stroke: var(--thin); }
.halo { stroke-width: calc(26px * var(--mark-scale)); stroke-linejoin: round; opacity: 0.3; }

.ring {
  fill: none;
  stroke-width: calc(5px * var(--mark-scale));
  stroke-dasharray: calc(14px * var(--mark-scale)) calc(9px * var(--mark-scale));
}

.ring-label {
  fill: var(--thin);
  font-size: 34px;
  font-weight: 700;
  text-anchor: middle;
  stroke: white;
  stroke-width: 9;
  stroke-linejoin: round;
  paint-order: stroke;
}

@media (width < 520px) {
  li { grid-template-columns: 1fr; gap: 0.1rem; }
  .ring-label { font-size: 42px; }
}
