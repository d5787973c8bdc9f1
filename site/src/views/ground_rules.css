.ground-rules {
  display: grid;
  gap: 0.5rem;
  padding-top: 1rem;
  border-top: 1px solid var(--border);
  font-size: 0.8125rem;
}

label {
  display: flex;
  gap: 0.5rem;
  align-items: center;
  justify-content: space-between;
  font-size: inherit;
}

select { width: auto }
h3 { margin: 0.25rem 0 0; font-size: inherit }
ul { display: grid; gap: 0.25rem; margin: 0; padding: 0; color: var(--muted-foreground) }
li { display: flex; gap: 0.5rem; align-items: center; margin: 0 }
li :global(svg) { flex: none; color: var(--good) }
