.report { min-height: 72px }
.report h2 { font-size: 1.3rem; margin: 0 0 2px }
.report p { margin: 0; color: var(--muted-foreground); line-height: 1.35 }
.report strong { color: var(--sky) }

.controls { display: grid; gap: 10px; padding: 14px; border-radius: 14px; background: var(--card) }
header { display: flex; align-items: center; gap: 12px }
header div { display: grid; line-height: 1.25 }
small { color: var(--muted-foreground) }
.square-name { display: grid; place-items: center; width: 46px; height: 46px; border: 3px solid white; border-radius: 10px; font-size: 1.15rem }
.ground { font-weight: 600 }
.chance { margin-left: auto; text-align: right }
.chance b { font-size: 1.5rem; line-height: 1; color: var(--gold) }

.choice { display: grid; gap: 4px; align-content: start }
.sniff { --tone: var(--sky) }
.dig { --tone: #e8b878 }
button { height: 44px; justify-content: start; border: 0; background: var(--tone); color: #1b1a10; font-size: 1.05rem; font-weight: 700 }
button:hover:enabled { filter: brightness(1.1) }
button.waiting { opacity: 0.6; cursor: progress }
kbd { border: 1px solid rgb(0 0 0 / 0.3); background: none; color: inherit; box-shadow: none; opacity: 0.7 }
.cost { margin-left: auto; font-weight: 500 }
.minutes { display: flex; align-items: center; gap: 8px; font-variant-numeric: tabular-nums }
.minutes input { flex: 1; min-width: 0; accent-color: var(--tone) }
.minutes span { width: 3.3em; text-align: right; white-space: nowrap }
.hint { min-height: 2.7em; margin: 0; font-size: 0.82rem; line-height: 1.35; color: var(--muted-foreground) }

.ending { --tone: var(--gold); display: grid; gap: 10px; padding: 18px; border-radius: 14px; background: var(--card) }
.ending h2 { margin: 0; font-size: 1.3rem; color: var(--gold) }
.ending p { margin: 0 0 6px }
.ending button { justify-content: center }
