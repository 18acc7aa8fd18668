h2 { display: flex; align-items: baseline; justify-content: space-between; gap: 0.5rem }

.playbook { display: grid; grid-template-columns: auto 1fr; align-items: center; gap: 3px 0.5rem; margin: 0; font-size: 0.75rem }
dt { margin: 0; color: var(--muted-foreground); font-size: inherit; font-weight: 400 }
dd { display: flex; gap: 2px; margin: 0 }
dd span { flex: 1; border-radius: 3px; font-weight: 700; line-height: 1.4rem; text-align: center; cursor: default }

small { font-size: 0.75rem; line-height: 1 }
.key { display: flex; justify-content: space-between }
.key i { display: inline-block; width: 0.6rem; height: 0.6rem; margin-right: 0.2rem; border-radius: 2px }

.odds { display: grid; gap: 0.7rem; margin: 0.4rem 0; padding: 0 }
.odds li { display: grid; grid-template-columns: 6rem auto 1fr; place-items: center start; gap: 0.4rem }
.odds i { height: 0.9rem; border-radius: 3px; background: var(--frill) }
