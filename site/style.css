@import "stet/look";

@palette { color: #f0b040; gray: warm }

:root {
  --font-heading: "Iowan Old Style", "Palatino Linotype", Palatino, "DejaVu Serif", serif;
  --amber: #ffc95e;
  --ivory: #fff6e0;
  --panel: #261e1a;
}

html, body { background: #17120f }

main { display: grid; gap: 0.75rem; max-width: 82rem; margin: auto; padding: 0.75rem 1rem 1.5rem }
.panel { min-width: 0; border-radius: 0.9rem; background: var(--panel); overflow: hidden }
button.primary { background: var(--amber); color: #2b1d16 }
