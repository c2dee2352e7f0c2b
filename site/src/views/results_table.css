.result {
  display: flex;
  justify-content: space-between;
  gap: 12px;
  width: 100%;
  min-width: 7.5em;
  padding: 4px 10px;
  border-radius: 6px;
  background: var(--tint);
  color: var(--ink);
  font-variant-numeric: tabular-nums;
}

.result[aria-pressed="true"] { box-shadow: inset 0 0 0 1.5px var(--ink) }
