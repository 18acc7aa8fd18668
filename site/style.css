@import "stet/look";

@palette { color: #f0b040; gray: warm }

:root {
  --font-heading: "Iowan Old Style", "Palatino Linotype", Palatino, "DejaVu Serif", serif;
  --amber: #ffc95e;
  --ivory: #fff6e0;
  --panel: #261e1a;
}

html, body, main { background: #17120f }

main {
  display: grid;
  grid-template-columns: minmax(0, 1fr) 21rem;
  gap: 0.75rem;
  max-width: 82rem;
  margin: auto;
  padding: 0.75rem 1rem 1.5rem;
}
main > .alert { grid-column: 1 / -1; margin: 0 }
aside { display: grid; grid-template-rows: auto 1fr; gap: 0.75rem; min-width: 0 }

.panel { min-width: 0; border-radius: 0.9rem; background: var(--panel); overflow: hidden }
.contest { display: grid; grid-template: 1fr auto / minmax(0, 1fr) }
.padded { display: flex; flex-direction: column; gap: 0.6rem; padding: 0.9rem 1rem }
.padded :is(h2, p, hgroup) { margin: 0 }
.padded h2 { font-size: 1.15rem }
.padded hgroup p { font-size: 0.85rem }
.dialog-top { display: flex; flex-wrap: nowrap; align-items: center; justify-content: space-between; gap: 1rem; margin-bottom: 0.5rem }
.dialog-top h2 { margin: 0; font: 700 1.35rem / 1.3 var(--font-heading); outline: none }
.dialog-top button { flex: none; min-height: 2.75rem }
button.primary { background: var(--amber); color: #2b1d16 }

/* art/coat.stet has the same colors, for the canvases. */
.bully { --frill: #ef6547 }
.coward { --frill: #f3c94f }
.proud { --frill: #b488ee }
.stubborn { --frill: #4fade3 }
.yours { --frill: var(--ivory) }
.unseen { --frill: #55505c }
.style-name { color: var(--frill) }

.yield { background: #4a403a; color: var(--ivory) }
.lock_horns { background: #2f7563; color: var(--ivory) }
.bellow { background: #f8e7c0; color: #2b1d16 }
.paw { background: #f0a543; color: #2b1d16 }
.charge { background: #b93a2c; color: var(--ivory) }

/* A swatch tells something by its color or its size. So in high contrast it keeps its color, and
   has an edge to show it on any ground. A style's name is the key to the others, and becomes one. */
@media (forced-colors: active) {
  .swatch, .style-name { forced-color-adjust: none; outline: 1px solid CanvasText }
  .style-name { background: var(--frill); color: #2b1d16; box-shadow: 0 0 0 2px var(--frill); outline-offset: 2px }
}

@media (max-width: 56rem) {
  main { grid-template-columns: minmax(0, 1fr); padding: 0.5rem }
}

/* A phone that's held sideways. The masthead, the picture and the controls shrink to fit it too. */
@media (max-height: 32rem) and (orientation: landscape) {
  main { grid-template-columns: minmax(0, 1fr); gap: 0.4rem; padding: 0.25rem 0.5rem 0.5rem }
}
