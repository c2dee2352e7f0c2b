.balance { display: grid; gap: 8px; padding: 10px 12px; border-radius: var(--radius); background: var(--tint); color: var(--ink) }

p, h3, ul { margin: 0 }
h3 { font-family: var(--font-sans); font-size: 0.85rem; letter-spacing: 0 }
ul { padding: 0; list-style: none; font-size: 0.85rem; overflow-wrap: anywhere }
