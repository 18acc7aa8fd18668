.help { width: min(62rem, 94vw); max-width: none; background: var(--panel) }
h2 { font: 700 1.35rem / 1.3 var(--font-heading); outline: none }
h3 { margin: 0 0 0.4rem; color: var(--amber) }
p { margin: 0 0 0.5rem }
.parts { display: grid; grid-template-columns: repeat(auto-fit, minmax(min(18rem, 100%), 1fr)); gap: 0.75rem 2rem; margin: 1rem 0 }
