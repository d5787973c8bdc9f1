.clause-group { display: grid; gap: 0.375rem }
.clause-group > header { display: flex; align-items: center; justify-content: space-between }
.clause-group > ul { display: grid; gap: 0.375rem; margin: 0; padding: 0; list-style: none }

h3 {
  margin: 0;
  color: var(--muted-foreground);
  font: 600 0.75rem var(--font-sans);
  letter-spacing: 0.06em;
  text-transform: uppercase;
}

.clause {
  margin: 0;
  border: 1px solid var(--border);
  border-radius: var(--radius);
  background: var(--card);
}

.clause-summary {
  display: flex;
  flex: 1;
  justify-content: start;
  gap: 0.625rem;
  align-items: start;
  padding: 0.625rem 0.75rem;
  text-align: start;
}

.clause-words { display: grid; gap: 0.25rem; line-height: 1.35 }
.conditions { display: flex; flex-wrap: wrap; gap: 0.25rem }
.conditions:empty { display: none }

.conditions > span {
  padding: 0.0625rem 0.4375rem;
  border-radius: 0.375rem;
  background: var(--muted);
  color: var(--muted-foreground);
  font-size: 0.75rem;
}

.clause:hover { border-color: color-mix(in srgb, var(--retry) 45%, var(--border)) }
.clause.open { border-color: var(--retry); box-shadow: 0 2px 10px rgb(0 0 0 / 8%) }
.clause.off .clause-summary { opacity: 0.55 }
.clause-head { display: flex; align-items: start }
.clause-head > input { flex: none; margin: 0.6875rem 0.625rem 0 0 }

.none-yet {
  margin: 0;
  padding: 0.625rem 0.75rem;
  border: 1px dashed var(--input);
  border-radius: var(--radius);
  color: var(--muted-foreground);
}

.idle { color: var(--caution); font-size: 0.75rem }
