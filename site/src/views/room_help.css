.help-offers { --gap: 6px }

#help {
  display: grid;
  gap: 8px;
  padding: 8px 12px 10px;
  border: 2px solid var(--idea);
  border-radius: var(--radius);
  outline: none;
  overflow-wrap: anywhere;
}

header, footer { display: flex; align-items: center; justify-content: space-between; gap: 8px }
button { flex: none }

h3 { margin: 0; font-family: var(--font-sans); font-size: 0.92rem; letter-spacing: 0 }
p, li { margin: 0 }
ol, ul { margin: 0; padding: 0; list-style: none }
ol { display: grid; gap: 6px }
ol li { display: flex; align-items: center; gap: 10px }
small { margin-bottom: -6px; color: inherit }
ul li { font-size: 0.85rem; color: var(--muted-foreground) }
ul b, ul .loss { color: var(--loss) }

@media print {
  #help { break-inside: avoid }
  .help-offers, #help.looking, #help button { display: none }
}
