.ring { position: relative; container-type: inline-size }

.plate {
  position: absolute;
  top: 0.9em;
  left: 0.9em;
  display: flex;
  align-items: start;
  gap: 0.5em;
  font-size: clamp(0.75rem, 1.7cqw, 1rem);
}
#rival { left: auto; right: 0.9em; flex-direction: row-reverse; text-align: right }
.plate > div { display: grid; padding: 0.4em 0.7em; border-radius: 0.6em; background: #1c1512c9; line-height: 1.3 }
.counted { position: absolute; top: calc(100% + 0.4em); left: 0; font-size: 0.92em }
#rival .counted { left: auto; right: 0 }
.stake { color: var(--amber); font-weight: 700 }

.strength {
  display: grid;
  place-content: center;
  width: 1.55em;
  height: 2.1em;
  border-radius: 0.2em;
  background: var(--ivory);
  color: #2b1d16;
  outline: 1px solid #b8925a;
  outline-offset: -4px;
  box-shadow: 0 3px 10px #0006;
  font: 700 2.9em / 1 var(--font-heading);
  font-variant-numeric: lining-nums;
  text-align: center;
  animation: flip 0.4s ease-out;
}
.strength small { color: #6b5236; font: 600 0.25em / 1.4 var(--font-sans) }
.face-down { background: repeating-linear-gradient(45deg, #5d2f24 0 6px, #6c392b 6px 12px); color: #f3d5a2 }

@keyframes flip { from { transform: rotateY(90deg) scale(1.2) } }
@media (prefers-reduced-motion: reduce) { .strength { animation: none } }
@media (forced-colors: active) { .face-down { background: Canvas } }
