.slider { grid-template-columns: 1fr auto; gap: 0 0.5rem; font-weight: 400; }
.slider b { font-variant-numeric: tabular-nums; white-space: nowrap; }
.slider input { grid-column: 1 / -1; width: 100%; min-width: 0; }
