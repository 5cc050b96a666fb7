/* It has room for its longest sentence, so that nothing moves when the words change. */
.guide {
  box-sizing: border-box;
  display: flex;
  align-items: center;
  min-height: 5.25rem;
  margin: 0;
  padding: 0.6rem 1rem;
  border-radius: var(--radius);
  background: color-mix(in srgb, var(--tone, var(--ice-edge)) 15%, var(--paper));
  color: var(--ink);
  font-size: 0.95rem;
  line-height: 1.35;
}

.refusal { --tone: var(--alarm) }
.hint { --tone: var(--spotlight) }

@media (max-width: 52rem) {
  .guide { min-height: 4.3rem; padding: 0.3rem 0.75rem; font-size: 0.875rem }
}
