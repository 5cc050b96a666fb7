/* One finger plays, and two zoom and move the page. */
.map { user-select: none; touch-action: pinch-zoom }
.refusing { --spotlight: var(--alarm) }

.track { cursor: pointer; outline: none; animation: appear 0.25s }
/* After a tap on a ball, a touch screen may leave the hover on a track beside it. */
@media (hover: hover) { .track:hover { opacity: 0.6 } }
.glow { stroke: var(--spotlight); stroke-width: 80; stroke-linecap: round; opacity: 0.5 }

.dot { cursor: pointer; outline: none; -webkit-tap-highlight-color: transparent }
.body { transition: scale 0.15s }
.dot:hover .body, .dot[aria-pressed="true"] .body { scale: 1.1 }
.halo { fill: transparent; stroke-width: 5 }
.dot:focus-visible .halo { stroke: var(--ink); stroke-dasharray: 9 7 }
.dot[aria-pressed="true"] .halo { fill: #ffd84a99; stroke: var(--ink) }
.ring { fill: none; stroke: var(--spotlight); stroke-width: 7; animation: close-in 0.45s ease-out }
.corners { fill: none; stroke: var(--clue-mark); stroke-width: 10; animation: close-in 0.45s ease-out }

.thaw { color: var(--thaw) }
.frost { color: var(--frost) }
.whisker { fill: none; stroke: currentColor; stroke-width: 5; stroke-linecap: round; stroke-linejoin: round }
.reach { fill: currentColor; opacity: 0.17; animation: appear 0.2s }
.tether { stroke: var(--ink); stroke-width: 7; stroke-linecap: round; stroke-dasharray: 1 15 }
.tip { animation: appear 0.25s }
.glow, .corners, .whisker, .reach, .tether, .tip { pointer-events: none }

.dot, .track, .tip { transition: opacity 0.2s }
.aside { opacity: 0.13; pointer-events: none }

/* A size in the survey that's put aside can still be the reason for a hint or a refusal. */
.aside.pointed-out { opacity: 1 }

@keyframes appear { from { opacity: 0 } }
@keyframes close-in { from { scale: 1.7; opacity: 0 } }
