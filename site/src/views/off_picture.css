.under-stage { min-height: 1.1rem; margin-block: -0.35rem; }
#off-picture { color: var(--foreground); line-height: 1.1rem; overflow-wrap: anywhere; }
#off-picture b { color: var(--thin); }
