.panel { display: flex; flex-direction: column; gap: 12px; min-width: 0; min-height: 0 }
.panel > :global(*) { flex: none }

/* The padding leaves room for a focus ring, which the scrolling would otherwise cut off. */
.panel > .topic { flex: 1; min-height: 0; margin: -4px; padding: 4px; overflow-y: auto }
.panel > :global(#inspector) { flex: 0 1 auto }

h3 { margin: 16px 0 0; font-size: 1rem; break-after: avoid }
