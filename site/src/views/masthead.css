.masthead { display: flex; flex-wrap: wrap; align-items: center; gap: 4px 20px; padding: 12px 0 }

h1 { display: flex; align-items: center; gap: 10px; margin: 0; font-size: 1.45rem }
h1 :global(svg) { width: 28px; height: 28px; color: var(--primary-text) }

.commands { --gap: 2px; margin-inline-start: auto }

.plan-name { flex: 1 1 10rem; width: auto; min-width: 0; max-width: 20rem }
.plan-name:not(:hover, :focus) { border-color: transparent; background: none; box-shadow: none }
