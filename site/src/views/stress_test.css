.week { display: inline-flex; gap: 2px; vertical-align: middle }
.script-name { font-weight: 600 }
.script-name:hover { text-decoration: underline }

.square {
  display: inline-grid;
  flex: none;
  place-content: center;
  box-sizing: border-box;
  width: var(--square, 1.375rem);
  height: var(--square, 1.375rem);
  min-height: 0;
  border-radius: 0.25rem;
  font-size: 0.625rem;
  font-weight: 600;
}

button.square:hover { outline: 2px solid var(--foreground) }

/* The shapes differ as well as the colors, for those who can't tell red from green. */
.is-paid {
  border-radius: 50%;
  background: color-mix(in srgb, var(--good) 26%, var(--card));
  color: var(--foreground);
}

.is-written_off {
  background: color-mix(in srgb, var(--cut-off) 12%, var(--card));
  color: var(--muted-foreground);
}

.is-card_never_tried {
  border-radius: 50% 0.125rem;
  background: light-dark(#f3c05c, #f2b755);
  color: #3d2500;
}

.is-overdue_forever { border: 2px solid var(--bad); background: var(--card); color: var(--bad) }
.is-unwarned { background: var(--bad); color: var(--card) }
.is-graded { --shape: var(--square, 1.375rem) }

.verdicts {
  display: flex;
  flex-wrap: wrap;
  gap: 0.375rem 1rem;
  margin: 0;
  padding: 0;
  font-size: 0.8125rem;
}

.verdicts li { display: flex; gap: 0.375rem; align-items: center; margin: 0 }
.verdicts .square { width: 1rem; height: 1rem }

/* Between a phone's cards and a full table, the squares shrink so that all three plans fit. */
@media (min-width: 40rem) {
  .week { --square: clamp(0.8125rem, 2.4cqw, 1.375rem) }
}

@container (37rem < width < 56rem) {
  .sheet :global(:is(th, td)) { padding-inline: 0.25rem }
  .script-name { font-size: 0.8125rem }
}
