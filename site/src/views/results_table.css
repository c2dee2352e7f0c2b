.result {
  display: flex;
  justify-content: space-between;
  gap: 12px;
  width: 100%;
  min-width: 7.5em;
  padding: 4px 10px;
  border-radius: 6px;
  background: var(--tint);
  color: var(--ink);
  font-variant-numeric: tabular-nums;
}

.result[aria-pressed="true"] { box-shadow: inset 0 0 0 1.5px var(--ink) }

.used-as { color: var(--muted-foreground) }

/* The day and the night sit side by side if there's room for all their winds. */
.times {
  display: grid;
  grid-template-columns: repeat(auto-fit, minmax(min(100%, 9rem * (var(--winds) + 1) + 3rem), 1fr));
  gap: 20px 40px;
}

h3 { margin: 0; font-size: 1rem }

@media print {
  .result { flex-wrap: wrap; gap: 0 6px; min-width: 0; padding: 2px 6px; font-size: 0.8rem }
}
