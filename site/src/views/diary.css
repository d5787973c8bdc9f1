.diary {
  --glyph: 1.125rem;
  display: grid;
  gap: 0.3125rem;
  margin: 0.25rem 0;
  padding: 0;
  font-size: 0.8125rem;
}

li { display: flex; gap: 0.5rem; align-items: center; margin: 0 }
.unreal, .date { color: var(--muted-foreground) }
.date { flex: none; width: 5.5rem; font-variant-numeric: tabular-nums }
.date b { color: var(--foreground); font-weight: 600 }
button { width: auto }
.segmented { justify-self: start }
