/* How the hunting screen fits a phone. This comes before the views' own sheets, so each rule is
   nested, to outrank theirs. */

/* The panel has little room in a narrow window, where it's below the map, or in a short one, where
   it's beside it. So this covers an upright phone and every window of the next block. */
@media (max-width: 820px), (max-width: 1000px) and (max-height: 500px) {
  .hunting {
    .controls { grid-template-columns: 1fr 1fr; padding: 10px }
    .controls header { grid-column: 1 / -1 }
    .notebook { flex: none; max-height: 14rem }

    /* The pigs' cards have only words, and the pig who was taken gets just one line. */
    .sty { min-height: 0 }
    .sty legend { position: absolute; clip-path: inset(50%) }
    .portrait { display: none }
    .pig { padding-block: 1px; line-height: 1.15 }
    .pig small { line-height: 1.1 }
    .taken { height: 1.75rem; gap: 6px; padding: 0; background: none }
    .taken small { display: none }
  }
}

/* A phone on its side gives the map and its clock the whole height, and has the rest beside them. */
@media (min-width: 560px) and (max-width: 1000px) and (max-height: 500px) {
  main:has(.hunting) {
    --clock-height: 38px;
    --board-margin: 3px;
    --gutter: 4px;

    /* Sniff and Dig fit side by side in this much. */
    --least-panel-width: 284px;

    /* The map is as large as both of these allow, but no less than 320px, so that it can be read. */
    --width-by-height: calc((100dvh - var(--clock-height) - 2 * var(--board-margin)) * var(--map-shape));
    --width-by-panel: calc(100vw - var(--least-panel-width) - 3 * var(--gutter));

    display: grid;
    grid-template: auto 1fr / max(320px, min(var(--width-by-height), var(--width-by-panel))) minmax(0, 1fr);
    column-gap: var(--gutter);
    padding: 0 var(--gutter);

    /* The board and the panel join this grid, and the map stays put while the panel scrolls. */
    .hunting { display: contents }
    .board { grid-area: 1 / 1 / span 2; position: sticky; top: 0; align-self: start; padding-top: var(--board-margin) }
    .morning { height: var(--clock-height); padding-bottom: 0 }
    .clock b { font-size: 1.3rem }
    aside { gap: 8px; padding: 0 0 8px }

    /* The masthead is above the panel, and only as wide. */
    > header { gap: 0; padding: 4px 0 4px 8px }
    h1 { flex: 1; font-size: 1rem; line-height: 1.1; white-space: normal }
    .wood-number { display: none }

    /* The next move comes first, where nothing can push it off the screen. */
    .controls, .ending { order: -1 }
    .controls { gap: 8px; padding: 8px }
    .choice { min-width: 0 }
    .choice button { gap: 4px; padding-inline: 8px; font-size: 0.95rem }
    .choice svg, .choice kbd { display: none }

    .sty fieldset { gap: 3px }
    .sty .pig { padding-inline: 3px 0 }
    .sty .pig small { font-size: 0.75rem }
  }

  /* The key has no room for words beside its pictures, in the panel or in the guide. */
  .legend li { flex-direction: column; gap: 0; text-align: center }
}
