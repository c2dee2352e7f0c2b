#inspector {
  display: grid;
  gap: 12px;
  align-content: start;
  min-height: 0;
  overflow-y: auto;
  padding: 14px;
  border: 1px solid var(--border);
  border-radius: 14px;
  background: var(--card);
  outline: none;
}

header { display: flex; align-items: center; gap: 4px }
hgroup { flex: 1; min-width: 0; overflow-wrap: anywhere }
h2 { margin: 0; font-size: 1.1rem }
hgroup p { margin: 0; color: var(--muted-foreground) }

/* Under the plan it would be out of sight, so it rises from the bottom of the window. */
@media screen and (max-width: 900px) {
  #inspector {
    position: fixed;
    inset: auto 0 0;
    z-index: 2;
    max-height: 42dvh;
    border-radius: 14px 14px 0 0;
    box-shadow: 0 -4px 20px #0003;
  }
}

@media print {
  header button { display: none }
}
