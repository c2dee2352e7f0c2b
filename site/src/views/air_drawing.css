.gusts path {
  fill: none;
  stroke: light-dark(#b9793f70, #6b86bd60);
  stroke-width: 4;
  stroke-linecap: round;
  stroke-linejoin: round;
  animation: blow linear infinite;
}

.ribbon { fill: none; opacity: 0.55; pointer-events: none; transition: opacity 0.2s }
.ribbon.picked { opacity: 0.95 }
:global(.layers):has(.picked) .ribbon:not(.picked) { opacity: 0.15 }
.band { stroke: var(--air) }
.arrowhead { fill: var(--air) }

.drift {
  stroke: white;
  stroke-linecap: round;
  stroke-width: 2.5;
  stroke-dasharray: 70 14 3 83;
  animation: drift linear infinite;
}

@keyframes blow { to { transform: translateY(360px) } }
@keyframes drift { to { stroke-dashoffset: -170 } }

@media (prefers-reduced-motion: reduce) {
  .gusts path, .drift { animation-name: none }
}

.compass {
  position: absolute;
  top: 6px;
  right: 8px;
  width: clamp(44px, 7.5%, 76px);
  pointer-events: none;
}

.compass circle { fill: var(--card); opacity: 0.85 }
.needle { fill: var(--shut) }
.tail { fill: var(--muted-foreground) }
.compass text { fill: var(--foreground); font-size: 17px; font-weight: 600; text-anchor: middle; dominant-baseline: central }

/* On a phone there's no ground to spare, so the compass goes up beside Day and Night. */
@media (max-width: 600px) {
  .compass { top: -92px }
}
