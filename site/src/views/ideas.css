#ideas { outline: none }

ol, ul { margin: 0; padding: 0; list-style: none }
ol { margin-bottom: 6px }

.idea {
  display: grid;
  grid-template-columns: auto minmax(0, 1fr) auto;
  gap: 10px;
  margin: 0;
  padding: 9px 0;
  border-bottom: 1px solid var(--border);
  overflow-wrap: anywhere;
}

h3 { margin: 2px 0; font-family: var(--font-sans); font-size: 0.92rem; letter-spacing: 0 }
ul li { margin: 0; font-size: 0.85rem; color: var(--muted-foreground) }
ul .loss { color: var(--loss) }

.offer { display: grid; align-content: start; justify-items: center; gap: 2px }

@media print {
  .idea { break-inside: avoid }
  .offer button { display: none }
}
