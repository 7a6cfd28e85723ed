.timeline {
  --names-width: 11rem;
  --grip-width: 1.5rem;
}

.timeline-head {
  display: grid;
  grid-template-columns: var(--names-width) 1fr;
  align-items: center;
}

.frames {
  display: grid;
  grid-auto-flow: column;
  grid-auto-columns: minmax(0, 1fr);
  gap: 4px;
}

.thumbnail {
  position: relative;
  display: block;
  height: auto;
  padding: 0;
  overflow: hidden;
  border-radius: 5px;
  background: var(--muted);
  box-shadow: 0 0 0 1px var(--border);
}

.thumbnail[aria-pressed="true"] { box-shadow: 0 0 0 3px var(--primary); }

.thumbnail > svg {
  display: block;
  width: min(100%, 8rem, 6rem * var(--aspect));
  height: auto;
  margin: auto;
  background: white;
}

.frame-number {
  position: absolute;
  inset: auto auto 0 0;
  padding: 0 0.35em;
  border-start-end-radius: 5px;
  background: #17141f;
  color: white;
  font-size: 0.75rem;
  font-weight: 700;
}

.timeline :global(ul) { display: grid; gap: 0; margin: 0; padding: 0; }
.timeline :global(li) { gap: 0; min-height: 0; padding: 0; border: 0; background: none; }

.timeline :global(li > button) {
  box-sizing: border-box;
  width: var(--grip-width);
  min-width: 0;
  height: 1.75rem;
  min-height: 0;
  margin: 0;
  padding: 5px 6px;
  opacity: 0.45;
}

.shape-row {
  display: grid;
  flex: 1;
  grid-template-columns: calc(var(--names-width) - var(--grip-width)) 1fr;
  border-radius: 5px;
}

.shape-row.selected {
  background: color-mix(in srgb, var(--primary) 16%, transparent);
  font-weight: 600;
}

.shape-name { display: flex; gap: 0.45rem; justify-content: start; padding-inline: 0.35rem; }
.shape-name span { overflow: hidden; text-overflow: ellipsis; white-space: nowrap; }

.dot {
  flex: none;
  width: 0.8rem;
  height: 0.8rem;
  border-radius: 50%;
  box-shadow: 0 0 0 1px var(--input);
}

.cell {
  position: relative;
  display: flex;
  align-items: center;
  justify-content: center;
  height: 1.75rem;
  border-radius: 0;
}

.cell.current, .cell:hover { background: color-mix(in srgb, var(--primary) 9%, transparent); }

.mark { display: inline-block; flex: none; vertical-align: middle; }
.mark.key { width: 9px; height: 9px; rotate: 45deg; background: var(--primary-text); }
.mark.between { width: 5px; height: 5px; border-radius: 50%; background: var(--input); }
.mark.hidden { width: 12px; height: 1px; background: var(--input); }
.note .between { margin-inline-start: 0.5rem; }

.cell .thin { position: absolute; left: calc(50% + 9px); }

.thumbnail-flag {
  position: absolute;
  inset: 0 0 auto auto;
  display: flex;
  padding: 2px;
  border-radius: 5px;
  background: white;
}

@media (width < 860px) {
  .timeline :global(ul) { grid-auto-rows: 1.75rem; max-height: 11.5rem; overflow: hidden auto; }
}

@media (width < 520px) {
  .timeline { --names-width: 9.5rem; }
  .timeline-head { grid-template-columns: 1fr; gap: 0.5rem; }
  .timeline-title { display: flex; align-items: center; justify-content: space-between; }
  .cell .thin { left: calc(50% + 3px); width: 12px; }
}

@media (forced-colors: active) {
  .timeline :global(li > button) { opacity: 1; }
  .dot { forced-color-adjust: none; box-shadow: 0 0 0 1px CanvasText; }
  .selected .dot { box-shadow: 0 0 0 1px HighlightText; }
  .mark:is(.key, .between, .hidden) { forced-color-adjust: none; background: CanvasText; }
  .mark.hidden { height: 2px; }
}
