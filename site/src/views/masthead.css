header { grid-column: 1 / -1; display: flex; flex-wrap: wrap; align-items: center; justify-content: space-between; gap: 0.25rem 0.5rem }
h1 { margin: 0; color: var(--ivory); font-size: clamp(1.2rem, 2.4vw, 1.7rem) }
em, #score { color: var(--amber) }
em { font-weight: 400 }
.tools { display: flex; gap: 0.25rem }

dl { display: flex; justify-content: space-between; gap: clamp(0.5rem, 3vw, 2.5rem); margin: 0 }
dl div { display: block }
dt { color: var(--muted-foreground); font-size: 0.75rem; font-weight: 400 }
dd { margin: 0; font: 700 1rem / 1.2 var(--font-heading) }

@media (max-width: 56rem) { dl { order: 1; width: 100% } }
@media (max-height: 32rem) and (orientation: landscape) {
  header { flex-wrap: nowrap }
  h1 { font-size: 1rem; line-height: 1.1 }
  dl { order: 0; flex: none; width: auto; gap: clamp(0.5rem, 2vw, 1.5rem) }
  dd { font-size: 0.9rem }
  .tools { flex: none; gap: 0 }
  .tools button { font-size: 0.85rem }
  @media (max-width: 44rem) { h1 { position: absolute; clip-path: inset(50%) } }
}
