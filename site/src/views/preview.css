.preview :global([role="tabpanel"]) { margin: 0; padding: 0; }

.playhead { display: flex; gap: 1rem; align-items: center; }
.playhead label { gap: 0; }
.playhead input { width: 100%; min-width: 0; }
.play { flex: none; border-radius: 50%; }
.slide { flex: 1; min-width: 0; }
.speed { width: 7.5rem; }

.reading {
  color: var(--muted-foreground);
  font-size: 0.8rem;
  font-variant-numeric: tabular-nums;
  white-space: nowrap;
}
