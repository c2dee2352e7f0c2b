.key {
  display: flex;
  flex-wrap: wrap;
  gap: 2px 18px;
  margin: 0;
  padding: 0 4px;
  list-style: none;
  font-size: 0.85rem;
  color: var(--muted-foreground);
}

li { display: flex; align-items: center; gap: 6px; margin: 0 }
svg { width: 36px; height: 18px }

.air { fill: var(--air); opacity: 0.7 }
.private { stroke: var(--private); stroke-width: 18; stroke-dasharray: 14 6 }

.motion { margin-inline-start: auto }
.motion label { font-size: inherit; color: inherit }

@media print, (prefers-reduced-motion: reduce) {
  .motion { display: none }
}
