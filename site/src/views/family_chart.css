#family { grid-column: 1 / -1; gap: 0.4rem }
.top { display: flex; flex-wrap: wrap; align-items: baseline; gap: 0.2rem 1rem }
ul, ol { display: flex; margin: 0; padding: 0; list-style: none }
ul { flex-wrap: wrap; gap: 0 1rem; font-variant-numeric: tabular-nums }
li { margin: 0 }

/* The caption always takes the room of a long sample, and each count that of two digits, so the chart below stays put. */
.caption { position: relative; flex: 1 1 20rem; font-size: 0.85rem }
.caption::before { content: attr(data-sample); display: block; visibility: hidden }
p { position: absolute; inset: 0 0 auto; font: inherit }
.count { display: inline-block; width: 2ch; white-space: nowrap }

/* When Tab brings the chart into view, the margin brings its caption too. */
canvas { display: block; width: 100%; height: 216px; scroll-margin-top: 6rem; cursor: crosshair }

ol li { flex: 1; min-width: 0; color: var(--muted-foreground); font-size: 0.75rem; text-align: center; white-space: nowrap }
ol .shown { color: var(--amber); font-weight: 700 }

@media (max-width: 56rem) { ol span { display: none } }

@media (forced-colors: active) {
  /* The chart is painted for a dark ground. */
  canvas { forced-color-adjust: none; background: var(--panel); outline-color: Highlight }
  .count { margin-left: 3px }
}
