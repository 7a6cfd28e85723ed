.preview :global([role="tabpanel"]) { margin: 0; padding: 0; }

/* Left to itself it would be as wide as its pixels, and could shrink but never grow again. */
.preview :global(.paper) { container-type: inline-size; }
#printed-page { width: 100cqw; }

.playhead { display: flex; gap: 1rem; align-items: center; }
.playhead label { gap: 0; }
.playhead input { width: 100%; min-width: 0; }
.play { flex: none; border-radius: 50%; }
.slide { flex: 1; min-width: 0; }
.speed { width: 7.5rem; }

.reading {
  color: var(--muted-foreground);
  font-size: 0.8rem;
  font-variant-numeric: tabular-nums;
  white-space: nowrap;
}
