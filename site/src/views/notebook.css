.odds { display: flex; flex-wrap: wrap; align-items: center; justify-content: space-between; gap: 6px }
.odds p { margin: 0; font-size: 0.82rem; line-height: 1.35; color: var(--muted-foreground) }
.dot { white-space: pre }
.bets { display: flex; gap: 4px }
.bets button { gap: 3px; padding: 0 6px; font-size: 0.78rem; background: var(--card) }
.bets b { color: var(--gold) }

/* The list takes whatever height the map leaves it, and scrolls. */
.notebook { flex: 1 1 0; min-height: 5rem; margin: 0; padding: 0; overflow-y: auto; list-style: none; scrollbar-width: thin }
li { display: flex; gap: 10px; margin: 0; padding: 4px 2px; border-top: 1px solid var(--border); font-size: 0.88rem }
li b { margin-left: auto }
time { color: var(--muted-foreground); font-variant-numeric: tabular-nums }
