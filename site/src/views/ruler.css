.ruler {
  position: sticky;
  top: 0;
  z-index: 2;
  display: grid;
  grid-template-columns: var(--lane-columns);
  gap: 0.375rem 1rem;
  align-items: center;
  padding: 0.5rem 1rem;
  border-radius: var(--radius) var(--radius) 0 0;
  background: var(--card);
  box-shadow: 0 1px var(--border);
  color: var(--muted-foreground);
  font-size: 0.75rem;
}

.controls { display: flex; gap: 0.75rem; align-items: center; font-size: 0.8125rem }
.controls .primary { min-width: 5rem }
.today { min-width: 3rem; color: var(--foreground); font-variant-numeric: tabular-nums }

.ticks { position: relative; padding-top: 1rem; margin-inline-end: 0.625rem }
.ticks > span { position: absolute; top: 0; translate: -50%; line-height: 1 }

/* The slider overhangs by half a thumb at each end, which puts the thumb's middle over its day. */
.scrubber input {
  display: block;
  width: calc(100% + 16px);
  max-width: none;
  height: 1rem;
  margin: 0 -8px;
}
