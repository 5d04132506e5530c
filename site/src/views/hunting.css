.hunting { display: grid; grid-template-columns: minmax(0, 1fr) 340px; gap: 16px }

.board { container-type: inline-size }
.picker { border-radius: 14px; outline-color: #6f8467; outline-offset: -2px; cursor: pointer; touch-action: manipulation }

aside { display: flex; flex-direction: column; gap: 12px; min-width: 0 }

@media (max-width: 820px) {
  .hunting { grid-template-columns: minmax(0, 1fr); gap: 4px }
  aside { gap: 8px; padding: 0 6px }
}

/* On a phone's side these join the page's own grid, and the map stays put while the panel scrolls. */
@media (min-width: 560px) and (max-width: 1000px) and (max-height: 500px) {
  .hunting { display: contents }
  .board { grid-area: 1 / 1 / span 2; position: sticky; top: 0; align-self: start; padding-top: 3px }
  aside { gap: 8px; padding: 0 0 8px }
}
