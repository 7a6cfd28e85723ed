.print { width: 56rem; max-width: calc(100vw - 2rem); }
.caution { display: flex; gap: 0.5rem; align-items: center; color: var(--foreground); }

figure { display: grid; gap: 0.5rem; margin: 0; }

/* It's then as tall as a sheet on its side, so the cautions stay in sight. */
.upright { width: 50%; margin-inline: auto; }

figcaption {
  display: flex;
  flex-wrap: wrap;
  gap: 0.5rem;
  align-items: center;
  justify-content: space-between;
}
