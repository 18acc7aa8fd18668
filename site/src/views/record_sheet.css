.record { width: min(46rem, 94vw); max-width: none }
header { display: flex; flex-wrap: nowrap; align-items: center; justify-content: space-between; gap: 1rem; margin-bottom: 0.5rem }
h2 { margin: 0; font: 700 1.35rem / 1.3 var(--font-heading); outline: none }
h2 :global(.style-name) { font-size: 1rem }
button { flex: none; min-height: 2.75rem }
.entries, p { margin: 1rem 0 0 }

/* On a phone each line is a card, and its moves go along the bottom. */
.entries :global(.wrap) { grid-column: 1 / -1; flex-basis: 100%; order: 9 }
