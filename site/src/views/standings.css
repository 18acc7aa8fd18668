ol { position: relative; flex: 1; display: flex; gap: 1px; min-height: 6.5rem; margin-top: 0.5rem; margin-bottom: 0; padding: 0 }
li { position: relative; flex: 1; display: block; min-width: 0; margin: 0 }
button { position: absolute; inset: 0; width: 100%; height: 100%; min-height: 0; padding: 0; border-radius: 2px }
button:hover { background: #fff2 }
i { position: absolute; inset: auto 0 1rem; min-height: 2px; border-radius: 2px 2px 0 0; background: var(--frill); transition: height 0.5s }
.yours::before { content: "▼"; position: absolute; bottom: 100%; left: 50%; translate: -50%; font: 0.6rem / 1.3 sans-serif }

small, ol::after { position: absolute; bottom: 0; color: var(--muted-foreground); font-size: 0.68rem; line-height: 0.9rem; pointer-events: none }
small { width: 100%; text-align: center }
ol::after { content: "← calves for each place"; left: 44% }
#standings-hint { font-size: 0.75rem; line-height: 1 }
