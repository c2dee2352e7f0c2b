.masthead { display: flex; flex-wrap: wrap; align-items: center; gap: 4px 20px; padding: 12px 0 }

h1 { display: flex; align-items: center; gap: 10px; margin: 0; font-size: 1.45rem }
h1 :global(svg) { width: 28px; height: 28px; color: var(--primary-text) }

.commands { --gap: 2px; margin-inline-start: auto }

.plan-name { flex: 1 1 10rem; width: auto; min-width: 0; max-width: 20rem }
.plan-name:not(:hover, :focus) { border-color: transparent; background: none; box-shadow: none }

/* On a phone the commands are only icons, though a screen reader still hears their names. */
@media (max-width: 600px) {
  .masthead { column-gap: 4px }
  h1 { width: 100%; font-size: 1.25rem }
  .plan-name { flex-basis: 6rem; padding-inline: 4px; text-overflow: ellipsis }
  .commands { --gap: 0 }
  .commands :global(button) { padding-inline: 9px }
  .commands span { position: absolute; width: 1px; overflow: hidden; clip-path: inset(50%) }
}

@media print {
  .commands { display: none }
  .plan-name { flex-basis: 100%; max-width: none; padding-inline: 0 }
}
