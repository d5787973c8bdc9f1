.track {
  container-type: inline-size;
  --glyph: 1.25rem;
  margin-inline-end: 0.625rem;
}

/* A mark is raised to its tier, and the plot leaves room above itself for the highest. Each width
   has room for as many marks as its Width in chart.stet says. */
.plot, .mark { --tier: var(--narrow); --rise: calc(var(--tier) * (var(--glyph) + 2px)) }

@container (min-width: 25rem) {
  .plot, .mark { --tier: var(--medium) }
}

@container (min-width: 40rem) {
  .plot, .mark { --tier: var(--wide) }
}

.plot { position: relative; height: 4.5rem; margin-top: var(--rise) }
.plot > * { position: absolute }

.week-line { top: calc(-1 * var(--rise)); bottom: 0; border-left: 1px solid var(--border) }

.today {
  top: calc(-0.625rem - var(--rise));
  bottom: -0.375rem;
  width: 2px;
  translate: -50%;
  background: var(--retry);
  opacity: 0.55;
}

.friday { top: 83%; translate: -50% -50%; color: var(--muted-foreground); font-size: 0.625rem }
.good-day { top: 33%; bottom: 33%; background: color-mix(in srgb, var(--good) 24%, transparent) }

.stretch { top: 50%; height: 0.3125rem; translate: 0 -50%; pointer-events: none }
.stretch.overdue { background: light-dark(#e9b24f, #b98429) }
.stretch.paid { height: 0.125rem; background: var(--good) }

.stretch.suspended {
  background: repeating-linear-gradient(120deg, var(--cut-off) 0 3px, transparent 3px 5px);
}

.mark { display: flex; translate: -50% -50% }
.mark.squeezed { --glyph: clamp(0.4375rem, 100cqw / var(--days), 1.25rem) }
.mark:is(:hover, :has(.is-paid)) { z-index: 1 }
.mark::before {
  content: "";
  position: absolute;
  inset: -0.3125rem;
  z-index: -1;
  border-radius: 0.625rem;
  background: light-dark(#ffe066, #7a6410);
  opacity: 0;
  transition: opacity 120ms;
}

.mark.lit::before { opacity: 1 }
.vendor-row { top: calc(17% - var(--rise)) }
.money-row { top: 50% }
.customer-row { top: 83% }
.goes-on { top: 50%; right: -0.75rem; display: flex; translate: 0 -50%; color: var(--bad) }

.glyph {
  display: inline-grid;
  flex: none;
  place-items: center;
  box-sizing: border-box;
  width: var(--glyph, 1.25rem);
  height: var(--glyph, 1.25rem);
  border: 1.5px solid var(--tone);
  border-radius: 0.375rem;
  background: var(--tone);
  color: var(--card);
}

.glyph :global(svg) { width: 76%; height: 76%; stroke-width: 2.4 }

.is-declined, .is-retry { --tone: var(--retry) }
.is-paid { --tone: var(--good) }
.is-blocked { --tone: var(--bad) }
.is-remind, .is-ask_for_card { --tone: var(--notice) }
.is-warn { --tone: var(--caution) }
.is-suspend, .is-write_off { --tone: var(--cut-off) }
.is-declined, .is-retry, .is-paid, .is-blocked { border-radius: 50% }
.is-declined, .is-blocked { background: var(--card); color: var(--tone) }

.is-new_card, .is-call_bank, .is-close_card {
  --tone: color-mix(in srgb, var(--customer) 14%, var(--card));
  color: var(--customer);
}

/* What hasn't happened is only an outline, and is struck out if it never will. */
.glyph:is(.pending, .canceled) { border-style: dashed; background: var(--card); color: var(--tone) }
.glyph.canceled { --tone: var(--muted-foreground); position: relative; opacity: 0.6 }

.glyph.canceled::after {
  content: "";
  position: absolute;
  inset: calc(50% - 0.75px) -20% auto;
  height: 1.5px;
  rotate: -45deg;
  background: var(--tone);
}

.legend {
  --glyph: 1.125rem;
  display: flex;
  flex-wrap: wrap;
  gap: 0.375rem 1rem;
  margin: 0;
  padding: 0;
  color: var(--muted-foreground);
  font-size: 0.75rem;
  list-style: none;
}

.legend li { display: flex; gap: 0.375rem; align-items: center; margin: 0 }
.legend .stretch { width: 1.25rem; translate: none }
.legend .good-day { width: 1rem; height: 1rem }

@media (max-width: 48rem) {
  .track { --glyph: 1.0625rem }
  .plot { height: 3.75rem }
}
