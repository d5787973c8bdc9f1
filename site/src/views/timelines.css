.board {
  --lane-columns: minmax(0, 1fr);
  border: 1px solid var(--border);
  border-radius: var(--radius);
  background: var(--card);
}

@media (min-width: 48rem) {
  .board { --lane-columns: 15.5rem minmax(0, 1fr) }
}

.ruler {
  position: sticky;
  top: 0;
  z-index: 2;
  display: grid;
  grid-template-columns: var(--lane-columns);
  gap: 0 1rem;
  align-items: center;
  padding: 0.5rem 1rem;
  border-radius: var(--radius) var(--radius) 0 0;
  background: var(--card);
  box-shadow: 0 1px var(--border);
  color: var(--muted-foreground);
  font-size: 0.75rem;
}

.ticks { position: relative; height: 1.125rem; margin-inline-end: 0.625rem }
.ticks > span { position: absolute; translate: -50% }

.board > footer { display: flex; gap: 1rem; align-items: center; padding: 0.625rem 1rem; border-top: 1px solid var(--border) }
