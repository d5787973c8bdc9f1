.grade-counts {
  display: flex;
  flex-wrap: wrap;
  gap: 0.25rem 1.25rem;
  margin: 0;
  padding: 0;
}

.grade-counts li { display: flex; gap: 0.375rem; align-items: center; margin: 0 }

.grade-note {
  display: flex;
  flex-wrap: wrap;
  gap: 0.125rem 1rem;
  align-items: center;
  font-size: 0.8125rem;
}

.grade { display: flex; gap: 0.375rem; align-items: center; font-size: 0.875rem }
.loss b { color: var(--bad) }
.gain b { color: var(--good) }

.shape {
  display: inline-grid;
  flex: none;
  place-content: center;
  box-sizing: border-box;
  width: var(--shape, 1rem);
  height: var(--shape, 1rem);
}

/* Each grade has its own outline: Better points up, Worse points down, and Mixed points both ways. */
.is-better {
  clip-path: polygon(50% 0, 100% 50%, 100% 100%, 0 100%, 0 50%);
  background: color-mix(in srgb, var(--good) 45%, var(--card));
  color: var(--foreground);
}

.is-worse {
  clip-path: polygon(0 0, 100% 0, 100% 50%, 50% 100%, 0 50%);
  background: var(--bad);
  color: var(--card);
}

.is-mixed {
  clip-path: polygon(50% -8%, 108% 50%, 50% 108%, -8% 50%);
  background: light-dark(#f3c05c, #f2b755);
  color: #3d2500;
}

.is-changed { background: color-mix(in srgb, var(--retry) 28%, var(--card)); color: var(--foreground) }

.is-same {
  border-radius: 50%;
  background: color-mix(in srgb, var(--cut-off) 14%, var(--card));
  color: var(--muted-foreground);
}
