.april { --coat: var(--april); --edge: #6f8a1c; --fleck: #aac945 }
.july { --coat: var(--july); --edge: #12401f; --fleck: #62b56a }
.october { --coat: var(--october); --edge: #8c3f10; --fleck: #ffc27d }

.coat { fill: var(--coat); stroke: var(--edge); stroke-width: 2.5; stroke-linejoin: round }
.shade { fill: var(--edge); opacity: 0.3 }
.fleck { fill: var(--fleck) }
.shadow { fill: var(--shadow) }

.size-tag circle { fill: white; stroke: var(--clue); stroke-width: 3 }
.size-tag text { fill: #3d2687; font-size: 25px; font-weight: 750; letter-spacing: -1px; text-anchor: middle }
.roll-tag rect { fill: var(--clue); stroke: white; stroke-width: 2.5 }
.roll-tag circle { fill: white }

.thaw { color: var(--thaw) }
.frost { color: var(--frost) }
.bed { stroke: currentColor; stroke-width: 30; stroke-linecap: round; opacity: 0.16 }
.rut { stroke: currentColor; stroke-width: 8 }
.arrow { fill: currentColor; stroke: currentColor; stroke-width: 3; stroke-linejoin: round }
