.scorecard {
  display: grid;
  grid-template-columns: repeat(2, 1fr);
  gap: 0.5rem;
  margin: 0;
}

@container (min-width: 46rem) {
  .scorecard { grid-template-columns: 1.35fr 1.1fr 1fr 1fr }
}

.costs { display: grid; gap: 0.5rem; margin: -0.25rem 0 0 }

:is(.scorecard, .costs) > div {
  display: flex;
  flex-wrap: wrap;
  gap: 0 0.5rem;
  align-content: space-between;
  align-items: baseline;
  padding: 0.5rem 0.875rem;
  border: 1px solid var(--border);
  border-radius: var(--radius);
  background: var(--card);
}

.scorecard > .bad { --tone: var(--bad) }
.scorecard > .caution { --tone: var(--caution) }

.scorecard > :is(.bad, .caution) {
  border-color: color-mix(in srgb, var(--tone) 30%, var(--card));
  background: color-mix(in srgb, var(--tone) 6%, var(--card));
  color: var(--tone);
}

dt { flex-basis: 100%; color: inherit; font-size: 0.8125rem; font-weight: 600 }
dd { margin: 0; color: var(--muted-foreground); font-size: 0.8125rem }
dt + dd { color: inherit; font-size: 1.625rem; font-weight: 650; line-height: 1.25 }
.costs > div { padding-block: 0.25rem }
.costs dt { flex-basis: auto }
.costs dt + dd { font-size: 1.125rem }

.against { flex-basis: 100% }
.against b { font-weight: inherit; white-space: nowrap }
.against .moved { color: var(--foreground); font-weight: 650 }

@container (min-width: 46rem) {
  .costs { grid-template-columns: repeat(3, 1fr) }
}

/* On a phone, a total that's being compared needs a row to itself. */
@container (width < 30rem) {
  .scorecard:has(.against) { grid-template-columns: minmax(0, 1fr) }
  .scorecard:has(.against) > div { padding-block: 0.25rem }
  .scorecard:has(.against) dt { flex-basis: auto }
  .scorecard:has(.against) dt + dd { font-size: 1.125rem }
}
