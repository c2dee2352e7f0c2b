#ideas { outline: none }

ol, ul { margin: 0; padding: 0; list-style: none }
ol { margin-bottom: 6px }

.idea {
  display: grid;
  grid-template-columns: auto minmax(0, 1fr) auto;
  gap: 10px;
  margin: 0;
  padding: 9px 0;
  border-bottom: 1px solid var(--border);
  overflow-wrap: anywhere;
}

.number-badge {
  display: grid;
  place-content: center;
  width: 24px;
  height: 24px;
  border-radius: 50%;
  background: var(--idea);
  color: #2b2005;
  font-weight: 700;
}

h3 { margin: 2px 0; font-family: var(--font-sans); font-size: 0.92rem; letter-spacing: 0 }
ul li { margin: 0; font-size: 0.85rem; color: var(--muted-foreground) }
ul .loss { color: light-dark(#93280c, #ffbfa1) }
.before-after { white-space: nowrap }

.offer { display: grid; align-content: start; justify-items: center; gap: 2px }

.idea-mark circle { fill: var(--idea); stroke: #2b2005; stroke-width: 4 }
.idea-mark text { fill: #2b2005; font-size: 32px; font-weight: 700; text-anchor: middle; dominant-baseline: central }

@media print {
  .idea { break-inside: avoid }
  .offer button { display: none }
}
