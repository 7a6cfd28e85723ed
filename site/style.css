@import "stet/look";

/* The indigo of àdìrẹ cloth. */
@palette { color: #3342a8; gray: warm }

:root {
  --font-size: 14px;
  --font-heading: "Iowan Old Style", Palatino, Georgia, serif;
  --desk: light-dark(#f4ecdd, #171519);

  /* No ink is this colour, so a warning can't be taken for part of the drawing. */
  --thin: #d4148c;
}

html, body { background: var(--desk); }

.studio {
  /* In a short window the pictures shrink, so that the filmstrip stays in sight. */
  max-width: max(1100px, 165vh);
  margin-inline: auto;
  padding: 0 1rem 1rem;
}

.studio > main {
  display: grid;
  grid-template-columns: minmax(0, 1.08fr) minmax(0, 1fr);
  gap: 0.75rem;
  align-items: start;
}

.column, .panel {
  display: grid;
  grid-template-columns: minmax(0, 1fr);
  gap: 0.75rem;
}

.panel {
  gap: 0.6rem;
  padding: 0.75rem;
  border: 1px solid var(--border);
  border-radius: 12px;
  background: var(--card);
}

.panel > header {
  display: flex;
  flex-wrap: wrap;
  gap: 0.5rem;
  align-items: center;
  justify-content: space-between;
  min-height: 2.25rem;
}

.panel h2 { margin: 0; font-size: 1.15rem; }

/* Paper is white in the dark too, since that's what it will be printed on. */
.paper {
  overflow: hidden;
  border-radius: 4px;
  background: white;
  box-shadow: 0 0 0 1px var(--border);
}

.paper > svg, .paper canvas { display: block; width: 100%; height: auto; }

.pair {
  display: grid;
  grid-template-columns: repeat(auto-fit, minmax(16rem, 1fr));
  gap: 0.75rem;
}

.pair > .panel { align-content: start; }
.note { margin: 0; color: var(--muted-foreground); font-size: 0.85rem; }
.note b { color: var(--foreground); }
.segmented.fills { display: flex; width: 100%; }
.segmented.fills > button { flex: 1; }
.thin { flex: none; color: var(--thin); }

@media (width < 860px) {
  .studio { padding-inline: 0.5rem; }
  .studio > main { grid-template-columns: minmax(0, 1fr); }
}

/* A high-contrast theme replaces backgrounds, and drops shadows. */
@media (forced-colors: active) {
  .paper { outline: 1px solid CanvasText; }
  .paper > svg { forced-color-adjust: none; background: white; }
}
