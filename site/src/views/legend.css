.legend { display: grid; gap: 6px; font-size: 0.82rem }
p { margin: 0; color: var(--muted-foreground) }
ul { display: grid; grid-auto-flow: column; grid-auto-columns: 1fr; margin: 0 0 6px; padding: 0; list-style: none }
li { display: flex; align-items: center; gap: 4px; margin: 0; line-height: 1.15 }
small { display: block; color: var(--gold); white-space: nowrap }
