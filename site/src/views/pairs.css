.pairs { display: flex; gap: 2px; font-weight: 700; white-space: nowrap }
.pairs span { padding: 0 0.3em; border-radius: 0.25em; background: var(--ivory); color: #2b1d16; line-height: 1.6 }
.pairs .crossed-off {
  background: linear-gradient(to top left, #0000 45%, #ef6547 47% 53%, #0000 55%), #1c1512;
  color: #b0a397;
  font-weight: 400;
}
@media (forced-colors: active) { .crossed-off { text-decoration: line-through } }
