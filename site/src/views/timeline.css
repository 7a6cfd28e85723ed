.timeline {
  --names-width: 11rem;
}

.timeline-head {
  display: grid;
  grid-template-columns: var(--names-width) 1fr;
  align-items: center;
}

.frames {
  display: grid;
  grid-auto-flow: column;
  grid-auto-columns: minmax(0, 1fr);
  gap: 4px;
}

.thumbnail {
  position: relative;
  display: block;
  height: auto;
  padding: 0;
  overflow: hidden;
  border-radius: 5px;
  background: white;
  box-shadow: 0 0 0 1px var(--border);
}

.thumbnail[aria-pressed="true"] { box-shadow: 0 0 0 3px var(--primary); }
.thumbnail svg { display: block; width: 100%; height: auto; max-height: 5rem; }

.frame-number {
  position: absolute;
  inset: auto auto 0 0;
  padding: 0 0.35em;
  border-start-end-radius: 5px;
  background: #17141f;
  color: white;
  font-size: 0.75rem;
  font-weight: 700;
}
