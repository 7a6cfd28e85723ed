.tools { display: flex; gap: 2px; }
.tools :global([aria-pressed="true"]) { background: var(--primary); color: var(--primary-foreground); }
