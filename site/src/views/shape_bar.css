.shape-bar { display: flex; flex-wrap: wrap; gap: 0.5rem 0.75rem; align-items: center; }

fieldset {
  display: flex;
  flex: 1 1 18rem;
  flex-flow: row;
  gap: 2px;
  min-width: 0;
  margin: 0;
  padding: 0;
  border: 0;
}

fieldset input { flex: 1; width: 0; min-width: 0; margin-inline-end: 0.25rem; }

.inks { display: flex; gap: 5px; padding-inline: 3px; }

.ink {
  width: 1.4rem;
  min-width: 0;
  height: 1.4rem;
  min-height: 0;
  border-radius: 50%;
  box-shadow: 0 0 0 1px color-mix(in srgb, var(--foreground) 30%, transparent);
}

.ink[aria-pressed="true"] { box-shadow: 0 0 0 2px var(--card), 0 0 0 4px var(--primary-text); }

@media (forced-colors: active) {
  .ink { forced-color-adjust: none; border: 0; box-shadow: 0 0 0 1px CanvasText; }
  .ink[aria-pressed="true"] { box-shadow: 0 0 0 2px Canvas, 0 0 0 4px CanvasText; }
  .ink:focus-visible { outline-color: Highlight; }
}
