#plan {
  position: absolute;
  inset: 0;
  width: 100%;
  height: 100%;
  overflow: visible;
  outline: none;
  user-select: none;
  touch-action: none;
}

.layers { pointer-events: none }
.can-grab { cursor: grab }
.dragging { cursor: grabbing }
.ghost-opening { opacity: 0.75 }
.ghost-private { stroke: var(--private); stroke-width: 30; opacity: 0.45 }

.grid { stroke: var(--wall); stroke-width: 2; opacity: 0.18 }
.handle { fill: var(--card); stroke: var(--primary-text); stroke-width: 7 }
.paused :global(path) { animation-play-state: paused !important }
