.sty { display: grid; min-height: 5.5rem }
small { font-size: 0.78rem; line-height: 1.2; color: var(--muted-foreground) }

fieldset { display: grid; grid-template-columns: repeat(3, 1fr); gap: 6px; min-width: 0; margin: 0; padding: 0; border: 0 }
legend { margin: 0 0 2px; padding: 0; font-size: 0.82rem; font-weight: 400; line-height: 1.2; color: var(--muted-foreground) }

.pig { position: relative; display: block; padding: 0 4px 3px 6px; border: 2px solid transparent; border-radius: 10px; background: var(--card); cursor: pointer }
.pig small { display: grid }
.name, .portrait { display: flex; align-items: center; gap: 2px }
.portrait { height: 1.75rem; margin-left: -4px }
.chosen { border-color: var(--gold) }
.chosen b, .taken b { color: var(--gold) }

/* The radio button covers its card unseen, and the card shows its focus. */
input { position: absolute; inset: 0; width: 100%; height: 100%; margin: 0; opacity: 0; cursor: pointer }
.pig:has(:focus-visible) { outline: 2px solid white; outline-offset: 1px }

.taken { display: flex; align-items: center; gap: 12px; padding: 0 14px; border-radius: 14px; background: var(--card) }
.taken p { display: grid; gap: 2px; margin: 0; line-height: 1.25 }
