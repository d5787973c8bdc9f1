.lane {
  display: grid;
  grid-template-columns: var(--lane-columns);
  gap: 0.5rem 1rem;
  padding: 0.625rem 1rem;
  border-top: 1px solid var(--border);
}

.who {
  display: flex;
  flex-wrap: wrap;
  gap: 0.125rem 0.5rem;
  align-content: start;
  align-items: center;
}

.who h3 { min-width: 0; margin: 0; font-size: 1.0625rem; overflow-wrap: anywhere }
.who > p { flex-basis: 100%; margin: 0; font-size: 0.8125rem; line-height: 1.35 }
.case { color: var(--muted-foreground) }

.outcome { color: var(--muted-foreground); font-size: 0.75rem; font-weight: 600 }
.outcome.paid { color: var(--good) }
.outcome.overdue { color: var(--bad) }

.happenings { display: grid; gap: 0.375rem; align-content: start }

h4 { margin: 0; color: var(--muted-foreground); font: 400 0.75rem var(--font-sans) }

.flag {
  --tone: var(--bad);
  display: flex;
  flex-wrap: wrap;
  gap: 0.25rem 0.5rem;
  align-items: center;
  padding: 0.25rem 0.25rem 0.25rem 0.625rem;
  border-radius: 0.5rem;
  background: color-mix(in srgb, var(--tone) 8%, var(--card));
  font-size: 0.8125rem;
}

.flag.minor { --tone: var(--caution) }
.flag > :global(svg), .flag strong { color: var(--tone) }
.flag p { flex: 1 1 14rem; margin: 0 }
.fix { height: 1.625rem; min-height: 0; background: var(--card); font-size: 0.75rem }

.lane-buttons { display: flex; gap: 0.75rem }
.lane-buttons button { font-size: 0.75rem }
