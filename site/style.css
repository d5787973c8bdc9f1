@import "stet/look";

@palette { color: #4b45c6; gray: warm }

/* Each color means one thing, in the clauses, the timelines and the tables alike. */
:root {
  --font-size: 14px;
  --font-heading: "Iowan Old Style", Charter, "Palatino Linotype", Georgia, serif;
  --paper: light-dark(#f7f5f0, #161513);
  --retry: light-dark(#4b45c6, #aaa6ff);
  --notice: light-dark(#0b6e8c, #6cc8e6);
  --cut-off: light-dark(#44403c, #d6d3d1);
  --customer: light-dark(#a1308f, #f09be2);
  --good: light-dark(#15784a, #5fd39a);
  --caution: light-dark(#9a5b00, #f2b755);
  --bad: light-dark(#bf2f38, #ff8f94);
}

body { background: var(--paper) }

.top-bar {
  display: flex;
  gap: 0.75rem;
  align-items: center;
  padding: 0.625rem 1.25rem;
  border-bottom: 1px solid var(--border);
  background: var(--card);
}

.top-bar > svg { flex: none; width: 1.75rem; height: 1.75rem; color: var(--retry) }
.top-bar hgroup { display: flex; flex: 1; flex-wrap: wrap; gap: 0 1rem; align-items: baseline }
.top-bar h1 { margin: 0; font-size: 1.25rem }
.top-bar p { margin: 0; color: var(--muted-foreground) }

.workbench { display: grid; grid-template-columns: minmax(0, 1fr) }
.policy { display: grid; gap: 1rem; align-content: start; padding: 1.25rem }
.policy > header { display: flex; gap: 0.5rem; align-items: center; justify-content: space-between }
.policy h2 { margin: 0; font-size: 1.0625rem }
.results { container-type: inline-size; padding: 0 1.25rem }
.results > [role=tablist] { margin-top: 0.625rem }
.panel { display: grid; grid-template-columns: minmax(0, 1fr); gap: 0.75rem; padding: 0.75rem 0 }

/* On a wide screen the rules and their results scroll separately, so both stay in sight. */
@media screen and (min-width: 62rem) {
  .app { display: grid; grid-template-rows: auto minmax(0, 1fr); height: 100dvh }

  .workbench {
    grid-template-columns: clamp(21rem, 28vw, 24rem) minmax(0, 1fr);
    grid-template-rows: minmax(0, 1fr);
  }

  .workbench > * { position: relative; overflow-y: auto }
  .policy { border-inline-end: 1px solid var(--border) }
}

.tag {
  flex: none;
  padding: 0.125rem 0.3125rem;
  border-radius: 0.3125rem;
  background: color-mix(in srgb, currentColor 12%, transparent);
  font-size: 0.75rem;
  font-weight: 700;
}

.tag.retry { color: var(--retry) }
.tag.notice { color: var(--notice) }
.tag.cut_off { color: var(--cut-off) }

.tools { display: flex; gap: 0.125rem }
.two-lines { display: grid; padding-block: 0.25rem; text-align: start }
.lead { margin: 0 }
.sheet {
  --background: var(--card);
  --row-background: var(--card);
  margin-inline: 0;
  padding-inline: 1rem;
  border: 1px solid var(--border);
  border-radius: var(--radius);
  background: var(--card);
}

/* The tint reaches past its sides, so that the timeline in it stays in line with the draft's. */
.as-in-force {
  display: grid;
  gap: 0.375rem;
  margin-inline: -0.625rem;
  padding: 0.375rem 0.625rem;
  border-radius: 0.5rem;
  background: color-mix(in srgb, var(--cut-off) 6%, var(--card));
}

/* Where the rules and their results are stacked, this bar goes between them. */
.jump-bar {
  position: sticky;
  bottom: 0;
  z-index: 3;
  display: none;
  grid-template-columns: 1fr 1fr;
  gap: 0.5rem;
  padding: 0.5rem;
  border-top: 1px solid var(--border);
  background: var(--card);
}

@media screen and (width < 62rem) {
  .jump-bar { display: grid }
}

@media (max-width: 30rem) {
  .top-bar { gap: 0.25rem; padding-inline: 0.75rem 0.375rem }
  .top-bar > svg { display: none }
  .top-bar h1 { font-size: 1rem; line-height: 1.15 }
  .policy, .results { padding-inline: 0.75rem }
}

/* In their usual corner, toasts would cover the flags' buttons and the bar on a phone. */
.toasts { --toasts-inset: auto auto 4rem 1rem }

/* A message may give a name that has no spaces. */
.toast { overflow-wrap: anywhere }
