.verdict { display: grid; gap: 8px }

h2 { margin: 0; font-size: 1.2rem; overflow-wrap: anywhere }
h2 small { font-family: var(--font-sans); font-size: 0.85rem; font-weight: 400; letter-spacing: 0; color: var(--muted-foreground) }

.finding {
  display: flex;
  justify-content: start;
  gap: 10px;
  align-items: center;
  padding: 4px 12px;

  /* Room for two lines of names keeps the controls below from jumping as rooms come and go. */
  min-height: 68px;
  border-radius: var(--radius);
  background: color-mix(in srgb, var(--tint) 45%, transparent);
  color: var(--ink);
  text-align: start;
  white-space: normal;
}

.finding[aria-pressed="true"] { background: var(--tint); box-shadow: inset 0 0 0 1.5px var(--ink) }
.finding :global(svg) { flex: none; width: 22px; height: 22px }
.finding span { display: grid; overflow-wrap: anywhere }
.finding small { color: inherit }

.warning { display: flex; align-items: center; gap: 10px; margin: 0; padding: 8px 12px; overflow-wrap: anywhere }
.warning :global(svg) { flex: none; width: 22px; height: 22px }

.score { display: grid; grid-template-columns: 1fr auto; align-items: baseline; color: var(--muted-foreground) }
.score strong { font-size: 1.5rem; color: var(--foreground) }
.score meter { grid-column: span 2; width: 100% }

/* Long warnings mustn't squeeze out the panel where they're put right. */
@media screen and (width > 900px) {
  .verdict { max-height: 70%; margin: -4px; padding: 4px; overflow-y: auto; grid-auto-rows: max-content }
}
