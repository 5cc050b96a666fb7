.legend {
  display: flex;
  flex-wrap: wrap;
  justify-content: center;
  gap: 0.25rem 1.1rem;
  margin: 0;
  padding: 0;
  color: var(--muted-foreground);
  font-size: 0.875rem;
}

li { display: flex; align-items: center; gap: 0.35rem; margin: 0 }
.swatch { flex: none; width: 1.5em; height: 1.5em }
