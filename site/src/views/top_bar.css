.top-bar {
  display: flex;
  flex-wrap: wrap;
  gap: 0.5rem 0.75rem;
  align-items: center;
  padding-block: 0.65rem;
}

h1 { margin: 0; font-size: 1.5rem; }

.title {
  flex: 0 1 17rem;
  min-width: 0;
  border-color: transparent;
  background: color-mix(in srgb, var(--card) 55%, transparent);
  box-shadow: none;
}

.actions { display: flex; gap: 0.25rem; align-items: center; margin-inline-start: auto; }

@media (width < 700px) {
  .top-bar { gap: 0.4rem; }
  h1 { flex: 1 1 80%; font-size: 1.3rem; }
  .title { flex: 1 1 65%; }
  .actions { display: contents; }
  .primary { margin-inline-start: auto; }
}
