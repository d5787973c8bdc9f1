.span-field { display: grid; grid-template-columns: 1fr auto; gap: 0.25rem; font-weight: 500 }
.span-field output { color: var(--muted-foreground); font-weight: 400 }
.span-field > :global(:last-child) { grid-column: 1 / -1 }
