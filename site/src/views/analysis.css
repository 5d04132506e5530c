.figures { display: grid; grid-template-columns: repeat(auto-fit, minmax(240px, 1fr)); gap: 12px; margin: 0 }
.figures div { padding: 14px 18px; border-radius: 14px; background: var(--card) }
dt, dd { margin: 0; color: var(--muted-foreground); line-height: 1.35 }
.figure { margin: 2px 0 4px; font: 700 1.5rem var(--font-heading); color: var(--gold) }

h3 { margin: 0 0 8px; font-size: 1.25rem }
.rating { display: inline-grid; grid-template-columns: 5rem 2rem; align-items: center; gap: 6px; text-align: right }
