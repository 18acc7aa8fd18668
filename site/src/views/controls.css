.controls { display: grid; gap: 0.5rem; padding: 0.7rem 1rem 1rem; text-align: center }
p { display: grid; align-content: start; min-height: 3.2rem; margin: 0; color: var(--muted-foreground) }
p strong { color: var(--foreground); font: 700 1.3rem / 1.35 var(--font-heading) }

.buttons { display: flex; flex-wrap: wrap; justify-content: center; gap: 0.5rem }
button { height: 3.5rem; font-size: 1.05rem; font-weight: 700 }
.primary { min-width: 16rem }

.move { flex: 1; display: grid; place-content: center; gap: 0; border: 0; line-height: 1.25; box-shadow: inset 0 -3px #0004 }
.move small { min-height: 1.25em; color: inherit; font-size: 0.8rem; font-weight: 400 }
.move:hover:enabled { filter: brightness(1.12) }
.move:disabled { opacity: 1; background: #1d1714; color: #85786e; box-shadow: none }

/* A stake and a loss may need a line each, and balancing breaks them at the comma. */
.in-challenge small { line-height: 1.1; white-space: normal; text-wrap: balance }

@media (max-width: 40rem) {
  p { min-height: 5.6rem }
  p strong { font-size: 1.1rem }
  .primary { flex: 1; min-width: 0; max-width: 16rem }
  .move { flex-basis: 30% }
  .yield, .lock_horns { flex-basis: 45% }
}

@media (max-height: 32rem) and (orientation: landscape) {
  .controls { gap: 0.2rem; padding: 0.3rem 0.5rem }
  p { min-height: 2.5rem; font-size: 0.8rem; line-height: 1.3 }
  p strong { font-size: 1.05rem }
  button { height: 2.9rem; font-size: 0.95rem }
  .move { flex-basis: 0; padding-inline: 0 }
  .in-challenge { line-height: 1.1 }
  .in-challenge small { font-size: 0.75rem }
  #challenge { font-size: 0.75rem; line-height: 1.3 }
}

@media (forced-colors: active) { .move { border: 1px solid } }
