.april { --coat: var(--april); --edge: #6f8a1c; --fleck: #aac945 }
.july { --coat: var(--july); --edge: #12401f; --fleck: #62b56a }
.october { --coat: var(--october); --edge: #8c3f10; --fleck: #ffc27d }

.coat { fill: var(--coat); stroke: var(--edge); stroke-width: 2.5; stroke-linejoin: round }
.shade { fill: var(--edge); opacity: 0.3 }
.fleck { fill: var(--fleck) }
.shadow { fill: var(--shadow) }

/* A size is written on the moss itself, so that the survey's color shows. Its rim hides the flecks. */
.size-tag {
  fill: #1d1240;
  stroke-width: 6;
  stroke-linejoin: round;
  paint-order: stroke;
  font-weight: 750;
  letter-spacing: -1px;
  text-anchor: middle;
}

.april ~ .size-tag { stroke: var(--april) }
.july ~ .size-tag { fill: white; stroke: #1d6336 }
.october ~ .size-tag { stroke: #f6a55c }
.pips-tag rect { fill: var(--clue) }
.pips-tag circle { fill: white }

.thaw { color: var(--thaw) }
.frost { color: var(--frost) }
.bed { stroke: currentColor; stroke-linecap: round; opacity: 0.16 }
.rut { fill: currentColor }
.overpass { fill: none; pointer-events: none }
.verge { stroke: var(--ice); stroke-width: 18 }
.lane { stroke: currentColor; stroke-width: 11 }
.rim { fill: none; stroke: var(--ice); stroke-width: 10; stroke-linecap: round; stroke-linejoin: round }
.arrow { fill: currentColor; stroke: currentColor; stroke-width: 3; stroke-linejoin: round }
