.toolbar { position: relative; display: grid; justify-items: center; gap: 6px; padding: 0 12px 12px }

.hint { margin: 0; padding: 0 8px; border-radius: 6px; background: var(--ground); transition: background-color 0.5s; font-size: 0.9rem; text-align: center }

.tools {
  display: flex;
  justify-content: center;
  gap: 2px;
  padding: 4px;
  border-radius: 14px;
  background: var(--card);
  box-shadow: 0 2px 10px #0003;
}

.tool {
  display: grid;
  justify-items: center;
  gap: 2px;
  flex: 0 1 auto;
  align-content: start;
  min-width: 60px;
  padding: 5px 9px;
  text-align: center;
  white-space: normal;
  border-radius: var(--radius);
  font-size: 0.8rem;
}

.tool :global(svg) { width: 42px; height: 24px }
.tool:hover { background: var(--muted) }
.tool[aria-pressed="true"] { background: var(--muted); box-shadow: inset 0 0 0 2px var(--primary) }

/* The panel is still beside the plan, so the tools have to share what's left. */
@media (900px < width <= 1040px) {
  .tools { width: 100% }
  .tool { flex: 1 1 0; min-width: min-content; padding-inline: 2px }
}

@media (max-width: 600px) {
  .tools { display: grid; grid-template-columns: repeat(4, 1fr); width: 100% }
  .tool { min-width: 0; padding: 5px 0; font-size: 0.72rem }

  /* Every hint takes the same room, so that the tools don't move under a finger. */
  .hint { min-height: 2lh; font-size: 0.8rem }
}

@media print {
  .toolbar { display: none }
}
