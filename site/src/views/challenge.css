.offer { height: 3.5rem; border: 1px solid var(--amber); color: var(--amber); font-size: 1.05rem; font-weight: 700 }
@media (max-height: 32rem) and (orientation: landscape) { .offer { height: 2.9rem; font-size: 0.95rem } }

.leaders { width: min(42rem, 94vw); max-width: none; text-align: start }
p { margin: 0 0 0.5rem }

/* On a phone each row is a card, with the pairs along its bottom. */
.rows :global(.pairs-cell) { flex-basis: 100% }
@media (pointer: coarse) { .rows :global(.opens-record) { min-width: 2.75rem; min-height: 2.75rem; justify-content: start } }
