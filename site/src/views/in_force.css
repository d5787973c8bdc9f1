.in-force {
  display: grid;
  gap: 0.5rem;
  padding-top: 1rem;
  border-top: 1px solid var(--border);
  font-size: 0.8125rem;
}

header { display: flex; gap: 0.5rem; align-items: center; justify-content: space-between }
h3 { margin: 0; font-size: 1.0625rem }
p { margin: 0; color: var(--muted-foreground) }
ul { display: grid; gap: 0.5rem; margin: 0; padding: 0 }
li { display: flex; gap: 0.625rem; align-items: start; margin: 0 }
.off { color: var(--muted-foreground) }
.badge { flex: none; margin-inline-start: auto }
.row { --gap: 0.25rem }

.change {
  display: grid;
  gap: 0.375rem;
  padding: 0.5rem 0.75rem;
  border: 1px solid var(--border);
  border-radius: var(--radius);
}

.added { background: var(--card) }
.removed { border: 1px dashed var(--input) }
h4 { display: flex; gap: 0.25rem; align-items: center; margin: 0; font-size: inherit }
