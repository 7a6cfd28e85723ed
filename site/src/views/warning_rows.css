ul { display: grid; gap: 0.5rem; margin: 0; padding: 0; list-style: none; }
li { display: grid; grid-template-columns: 9.5rem 1fr; gap: 0.5rem; align-items: start; margin: 0; }

li b {
  display: flex;
  gap: 0.4rem;
  align-items: center;
  min-height: 1.75rem;
  overflow-wrap: anywhere;
}

.chips { display: flex; flex-wrap: wrap; gap: 0.3rem; }

@media (width < 520px) {
  li { grid-template-columns: 1fr; gap: 0.1rem; }
}
