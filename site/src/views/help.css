.help { width: 38rem; max-width: calc(100vw - 2rem); }
.help h2 { outline: none; }
.keys { display: block; columns: 13rem; column-gap: 2rem; }
.keys > :global(*) { break-inside: avoid; }
