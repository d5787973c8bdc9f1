.board {
  --lane-columns: minmax(0, 1fr);
  border: 1px solid var(--border);
  border-radius: var(--radius);
  background: var(--card);
}

@media (min-width: 48rem) {
  .board { --lane-columns: 15.5rem minmax(0, 1fr) }
}

.board > footer { display: flex; gap: 1rem; align-items: center; padding: 0.625rem 1rem; border-top: 1px solid var(--border) }
