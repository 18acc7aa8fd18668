ol { position: relative; flex: 1; display: flex; gap: 1px; min-height: 6.5rem; margin-top: 0.5rem; margin-bottom: 0; padding: 0 }
li { position: relative; flex: 1; display: block; min-width: 0; margin: 0 }
button { position: absolute; inset: 0; width: 100%; height: 100%; min-height: 0; padding: 0; border-radius: 2px }
button:hover { background: #fff2 }
i { position: absolute; inset: auto 0 1rem; min-height: 2px; border-radius: 2px 2px 0 0; background: var(--frill); transition: height 0.5s }
.yours::before { content: "▼"; position: absolute; bottom: 100%; left: 50%; translate: -50%; font: 0.6rem / 1.3 sans-serif }

small, ol::after { position: absolute; bottom: 0; color: var(--muted-foreground); font-size: 0.68rem; line-height: 0.9rem; pointer-events: none }
small { width: 100%; text-align: center }
ol::after { content: "← calves for each place"; left: 44% }
#standings-hint { font-size: 0.75rem; line-height: 1 }
button span { display: none }

/* A finger needs wide bars, so they wrap into rows, and there's room for their names. */
@media (max-width: 56rem), (pointer: coarse) {
  ol { display: grid; grid-template-columns: repeat(auto-fill, minmax(3rem, 1fr)); gap: 0.25rem; margin-top: 0; padding-bottom: 1.1rem }
  li { height: 3.25rem; border-radius: 4px; background: #1d1714 }
  i { inset-inline: 0.8rem; transform: scaleY(0.8); transform-origin: bottom }
  button span { position: absolute; inset: auto 0 0; display: block; overflow: hidden; font-size: 0.7rem; line-height: 1rem; text-align: center; text-overflow: ellipsis; white-space: nowrap }
  small { inset: 0 auto auto 0.2rem; width: auto }
  ol::after { content: "The figures are the calves for each place."; left: 0 }
}

/* Beside the contest, that many rows would push its buttons off a tablet's screen. */
@media (min-width: 56.01rem) and (pointer: coarse) {
  ol { grid-template-columns: repeat(36, 3.4rem); overflow-x: auto }
  li { height: auto }
}

@media (forced-colors: active) {
  button { border: 0 }
  .yours::before { color: CanvasText }
  @media (max-width: 56rem), (pointer: coarse) { li { border: 1px solid } }
}
