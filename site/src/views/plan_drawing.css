#plan {
  position: absolute;
  inset: 0;
  width: 100%;
  height: 100%;
  overflow: visible;
  outline: none;
  user-select: none;
  touch-action: manipulation;
}

/* Where the plan could fill the window, or all of it above a part's panel, the ground on its right
   is kept for scrolling, since a finger on the plan may be drawing. */
@media screen and (max-height: 560px), screen and (max-width: 900px) and (min-aspect-ratio: 3 / 5) {
  #plan { width: calc(100% - 44px) }
}

.layers { pointer-events: none }
.can-grab { cursor: grab }
.dragging { cursor: grabbing }
.ghost-opening { opacity: 0.75 }
.ghost-private { stroke: var(--private); stroke-width: 30; opacity: 0.45 }

.grid { stroke: var(--wall); stroke-width: 2; opacity: 0.18 }
.handle { fill: var(--card); stroke: var(--primary-text); stroke-width: 7 }
.paused :global(path) { animation-play-state: paused !important }
