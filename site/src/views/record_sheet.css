.opens-record { color: inherit; text-decoration: underline dotted var(--muted-foreground); text-underline-offset: 0.25em }

.record { width: min(46rem, 94vw); max-width: none }
h2 :global(.style-name) { font-size: 1rem }
.entries, p { margin: 1rem 0 0 }

/* On a phone each line is a card, and its moves go along the bottom. */
.entries :global(.wrap) { grid-column: 1 / -1; flex-basis: 100%; order: 9 }
