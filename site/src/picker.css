.levels { display: flex; gap: 0.25rem }

.levels a {
  padding: 0.4rem 0.85rem;
  border-radius: 2rem;
  color: var(--ink);
  font-weight: 600;
  text-decoration: none;
  white-space: nowrap;
}

.levels a:hover { background: color-mix(in srgb, var(--ice-edge) 30%, transparent) }
.levels a[aria-current] { background: var(--ink); color: var(--paper) }
.levels small { color: inherit; font-weight: normal; opacity: 0.8 }

.picker { display: flex; align-items: center; gap: 0.35rem }
.copy { margin-left: auto }
h2 { margin: 0 0.25rem 0 0; color: var(--ink); font-family: var(--font-heading); font-size: 1.5rem }

@media (max-width: 68rem) {
  .levels small { display: none }
}

@media (max-width: 52rem) {
  .levels { order: 1; gap: 0; width: 100% }
  .levels a { flex: auto; padding: 0.4rem 0.2rem; text-align: center }
  h2 { font-size: 1.25rem }
}
