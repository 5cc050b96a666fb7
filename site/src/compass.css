.season {
  display: flex;
  align-items: center;
  gap: 0.9rem;
  padding: 0.7rem 0.9rem;
  border: 1px solid var(--border);
  border-radius: var(--radius);
  background: var(--card);
}

.thaw { --season: var(--thaw) }
.frost { --season: var(--frost) }

.facts { display: grid; flex: 1; gap: 0.2rem; font-size: 0.85rem }
h2, p { margin: 0 }
h2 { color: var(--season); font-size: 1.2rem }
.span { display: flex; align-items: center; gap: 0.25rem; white-space: nowrap }
.heading { color: var(--ink); font-weight: 600 }
.unset, .tally { color: var(--muted-foreground); font-weight: normal }

progress { width: 100%; height: 0.35rem; margin-top: 0.15rem; accent-color: var(--season) }
progress::-webkit-progress-value { background: var(--season) }
progress::-moz-progress-bar { background: var(--season) }

.compass { flex: none; width: 7.25rem }
.wedge { fill: var(--ice-2); cursor: pointer; outline: none; transition: fill 0.15s }
.wedge:hover { fill: color-mix(in srgb, var(--season) 22%, var(--ice)) }
.wedge[aria-pressed="true"] { fill: color-mix(in srgb, var(--season) 45%, var(--ice)) }
.wedge:focus-visible { stroke: var(--ink); stroke-width: 9; stroke-linejoin: round }

.needle, .hub { pointer-events: none }
.needle { fill: none; stroke: var(--ice-edge); stroke-width: 4; stroke-linecap: round; stroke-linejoin: round }
.lit { stroke: var(--season); stroke-width: 8 }
.hub { fill: var(--season) }

@media (max-width: 40rem) {
  .season { flex-direction: column; gap: 0; padding: 0.4rem 0.6rem 0.5rem; text-align: center }
  .facts { gap: 0.1rem; width: 100%; font-size: 0.8rem }
  h2 { font-size: 1rem }
  .span { justify-content: center }
}
