.site { display: grid; gap: 12px }

.bearings { display: flex; align-items: center; gap: 14px }
.turning { display: grid; flex: 1; gap: 6px; min-width: 0; overflow-wrap: anywhere }

.dial { position: relative; flex: none; width: 168px; height: 168px }
.dial circle { fill: var(--ground) }
.outline { stroke: var(--wall); stroke-width: 24; stroke-linecap: square }
.gust { fill: var(--primary-text) }

.dial button {
  position: absolute;
  translate: -50% -50%;
  display: grid;
  place-content: center;
  width: 30px;
  height: 30px;
  min-height: 0;
  padding: 0;
  border-radius: 50%;
  background: var(--card);
  font-size: 0.75rem;
  font-weight: 600;
}

.dial button[aria-pressed="true"] { background: var(--primary); color: var(--primary-foreground) }
