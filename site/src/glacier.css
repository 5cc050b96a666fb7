.scenery { position: absolute; inset: 0; width: 100%; height: 100% }
.ogive { fill: none; stroke: var(--ogive); stroke-width: 34 }
.crevasse { fill: var(--crevasse) }
.rock { fill: var(--rock) }
.rock .top { fill: var(--rock-lit) }

.tile { fill: var(--ice); stroke: var(--ice-edge); stroke-width: 1.5; stroke-linejoin: round }
.tone-1 { fill: var(--ice-1) }
.tone-2 { fill: var(--ice-2) }
