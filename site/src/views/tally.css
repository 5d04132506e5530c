.overall, .pig-tallies { display: flex; flex-wrap: wrap; align-items: baseline; column-gap: 16px; margin: 2px 0 0; color: var(--muted-foreground); font-size: 0.88rem }
.overall { outline: none }
.overall button { color: inherit; font: inherit; text-decoration: underline }
.overall button:hover { color: var(--foreground) }
.badge { margin-right: 8px }

/* A finger needs more to aim at than a line of small text. */
@media (pointer: coarse) {
  .overall button { min-height: 44px }
}
