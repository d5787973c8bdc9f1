.help { width: min(38rem, 100vw - 1.5rem); max-width: none }
.stack { --gap: 0.5rem }
h2, p, ul { margin: 0 }
h3 { margin: 0.5rem 0 0; font-size: 1rem }
h2 { outline: none }
