.print { width: 56rem; max-width: calc(100vw - 2rem); }
.caution { display: flex; gap: 0.5rem; align-items: center; color: var(--foreground); }

figure { display: grid; gap: 0.5rem; margin: 0; }

figcaption {
  display: flex;
  flex-wrap: wrap;
  gap: 0.5rem;
  align-items: center;
  justify-content: space-between;
}
