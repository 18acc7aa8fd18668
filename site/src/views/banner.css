.banner {
  position: absolute;
  inset: 5% 0 auto;
  width: fit-content;
  max-width: 94%;
  margin: auto;
  padding: 0.6em 1.4em;
  border-radius: 0.8em;
  background: #1c1512c9;
  font-size: clamp(0.7rem, 1.8cqw, 1rem);
  text-align: center;
}
@media (max-height: 32rem) and (orientation: landscape) { .banner { top: 2%; padding-block: 0.3em; font-size: 0.75rem } }
h2 { margin: 0; color: var(--amber); font: 700 1.6em / 1.25 var(--font-heading) }
p { margin: 0; color: var(--ivory); font-size: 1em }

.litters { display: flex; justify-content: center; gap: 0.3em; margin: 0.3em 0; padding: 0; list-style: none }
.litters li { width: 1.7em; margin: 0; border-radius: 50% / 60% 60% 40% 40%; background: var(--frill); color: #2b1d16; line-height: 2.1em }
