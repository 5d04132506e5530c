.sty { display: grid; min-height: 5.5rem }
small { font-size: 0.78rem; line-height: 1.2; color: var(--muted-foreground) }

fieldset { display: grid; grid-template-columns: repeat(3, 1fr); gap: 6px; min-width: 0; margin: 0; padding: 0; border: 0 }
legend { margin: 0 0 2px; padding: 0; font-size: 0.82rem; font-weight: 400; line-height: 1.2; color: var(--muted-foreground) }

.pig { position: relative; display: block; padding: 0 4px 3px 6px; border: 2px solid transparent; border-radius: 10px; background: var(--card); cursor: pointer }
.pig small { display: grid }
.name, .portrait { display: flex; align-items: center; gap: 2px }
.portrait { height: 1.75rem; margin-left: -4px }
.chosen { border-color: var(--gold) }
.chosen b, .taken b { color: var(--gold) }

/* The radio button covers its card unseen, and the card shows its focus. */
input { position: absolute; inset: 0; width: 100%; height: 100%; margin: 0; opacity: 0; cursor: pointer }
.pig:has(:focus-visible) { outline: 2px solid white; outline-offset: 1px }

.taken { display: flex; align-items: center; gap: 12px; padding: 0 14px; border-radius: 14px; background: var(--card) }
.taken p { display: grid; gap: 2px; margin: 0; line-height: 1.25 }

/* A phone has no room to spare below the map, so the cards have only words, and the pig who was
   taken gets just one line. */
@media (max-width: 820px), (max-width: 1000px) and (max-height: 500px) {
  .sty { min-height: 0 }
  legend { position: absolute; clip-path: inset(50%) }
  .portrait { display: none }
  .pig { padding-block: 1px; line-height: 1.15 }
  .pig small { line-height: 1.1 }
  .taken { height: 1.75rem; gap: 6px; padding: 0; background: none }
  .taken small { display: none }
}

/* On a phone's side, the cards are narrower still. */
@media (min-width: 560px) and (max-width: 1000px) and (max-height: 500px) {
  fieldset { gap: 3px }
  .pig { padding-inline: 3px 0 }
  .pig small { font-size: 0.75rem }
}
