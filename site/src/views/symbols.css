.symbol {
  fill: none;
  stroke: var(--wall);
  stroke-width: 3;
  stroke-linecap: round;
}

.glass { fill: var(--glass) }
.stub { stroke-width: 14; stroke-linecap: butt }
.leaf { stroke-width: 6 }
.swing { stroke-width: 2; stroke-dasharray: 5 7; opacity: 0.7 }
.shutter { fill: var(--shut) }
.cross { stroke: white; stroke-width: 3.5 }
.screen.fly { stroke-width: 3.5; stroke-dasharray: 0 8 }
.screen.security { stroke-width: 4; stroke-dasharray: 10 4; stroke-linecap: butt }

.hatch-back { fill: light-dark(#cfcac4, #34363c) }
.hatch { stroke: light-dark(#6f6963, #8d9098); stroke-width: 5 }
