/* The map is as large as the window's height allows, so that the whole wood is always in sight. */
.hunting {
  display: grid;
  grid-template-columns: minmax(0, max(520px, (100dvh - 140px) * 940 / 700)) 340px;
  justify-content: center;
  gap: 16px;
}

.board :global(.map) { cursor: pointer; touch-action: manipulation }

aside { display: flex; flex-direction: column; gap: 12px; min-width: 0 }

@media (max-width: 820px) {
  .hunting { grid-template-columns: minmax(0, 1fr); gap: 4px }
}
