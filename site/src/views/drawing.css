.tools { display: flex; gap: 2px; }

.tools :global([aria-pressed="true"]) {
  background: var(--primary);
  color: var(--primary-foreground);
}

.hint {
  display: flex;
  flex-wrap: wrap;
  gap: 0.3rem;
  align-items: center;
  min-height: 1.75rem;
  margin-block: -0.25rem;
}

.hint p { flex: 1 1 14rem; }

@media (width < 520px) {
  .tools { flex: 1 1 100%; order: 1; justify-content: space-between; }
}
