.debrief { display: grid; grid-template-columns: minmax(0, 1fr); gap: 20px }

.verdict { display: flex; flex-wrap: wrap; align-items: center; justify-content: space-between; gap: 12px; padding: 14px 18px; border-radius: 14px; background: var(--card) }
.verdict h2 { margin: 0; font-size: 1.7rem; outline: none }
.verdict p { margin: 2px 0 0; color: var(--foreground) }

.maps { display: grid; grid-template-columns: 1fr 1fr; gap: 8px }
.maps > div { min-width: 0 }
figure { display: block; margin: 0 }
figcaption { display: flex; align-items: center; gap: 12px; padding: 0 3.2% 2px }
h3 { margin: 0; font-size: 1.25rem; color: var(--foreground); white-space: nowrap }
.latest { flex: 1; overflow: hidden; white-space: nowrap; text-overflow: ellipsis; color: var(--muted-foreground) }

.transport { display: flex; align-items: center; gap: 12px; padding: 4px 1.6% }
.transport button { width: 6.5rem }
.transport input { flex: 1; min-width: 0 }
.transport time { font: 700 1.3rem var(--font-heading); font-variant-numeric: tabular-nums }
.key { margin: 0; text-align: center; font-size: 0.82rem; color: var(--muted-foreground) }

@media (max-width: 700px) {
  .debrief { padding: 0 6px }
  .maps { grid-template-columns: 1fr }
  figcaption { flex-wrap: wrap; justify-content: space-between; row-gap: 0 }
  .latest { order: 1; flex-basis: 100%; height: 1.5em }
}
