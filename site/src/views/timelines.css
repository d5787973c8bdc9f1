.board {
  --lane-columns: minmax(0, 1fr);
  border: 1px solid var(--border);
  border-radius: var(--radius);
  background: var(--card);
}

@container (min-width: 46rem) {
  .board { --lane-columns: 15.5rem minmax(0, 1fr) }
}

.board > footer {
  display: flex;
  gap: 1rem;
  align-items: center;
  padding: 0.625rem 1rem;
  border-top: 1px solid var(--border);
}

/* The key stays in sight, where there's room for it. */
.key { padding-block: 0.5rem; background: var(--paper) }

@media screen and (min-width: 75rem) and (min-height: 44rem) {
  .key {
    position: sticky;
    bottom: 0;
    z-index: 2;
    margin-block: -0.5rem -0.75rem;
    box-shadow: 0 -6px 6px -6px rgb(0 0 0 / 25%);
  }
}
