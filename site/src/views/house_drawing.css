.shadow { fill: color-mix(in srgb, var(--ground), black 13%); translate: 18px 22px }

.floor { fill: var(--tint); transition: fill 0.4s }

.walls {
  stroke: var(--wall);
  stroke-width: 14;
  stroke-linecap: square;
}

.private-wall {
  stroke: var(--private);
  stroke-width: 16;
  stroke-dasharray: 14 6;
}

/* The outline keeps a label readable where a route runs under it. */
.room-label {
  text-anchor: middle;
  paint-order: stroke;
  stroke: var(--tint);
  stroke-width: 9;
  stroke-linejoin: round;
  pointer-events: none;
}

.room-name { fill: var(--wall); font-size: min(var(--fits), 38px); font-weight: 650 }
.room-result, .room-changes { fill: var(--ink); font-size: min(var(--fits), 32px); font-weight: 600 }

@media (max-width: 600px) {
  .room-name { font-size: min(var(--fits), 58px) }
  .room-result { font-size: min(var(--fits), 50px) }
}

[role="button"] { outline: none }

.halo { fill: none; stroke-width: 5 }
:focus-visible > .halo { stroke: var(--foreground); stroke-dasharray: 12 8 }
.selected > .halo { stroke: var(--primary-text); fill: color-mix(in srgb, var(--primary) 10%, transparent) }
