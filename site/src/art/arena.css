canvas { display: block; width: 100%; min-height: 100%; aspect-ratio: 920 / 450; max-height: max(50dvh, 15rem) }
@media (max-width: 40rem) { canvas { aspect-ratio: 3 / 2 } }
@media (max-height: 32rem) and (orientation: landscape) {
  canvas { aspect-ratio: auto; height: max(100dvh - 11.25rem, 7.5rem); max-height: none }
}
