.hunting { display: grid; grid-template-columns: minmax(0, 1fr) var(--panel-width); gap: var(--panel-gap) }

.board { container-type: inline-size }
.picker { border-radius: 14px; outline-color: #6f8467; outline-offset: -2px; cursor: pointer; touch-action: manipulation }

aside { display: flex; flex-direction: column; gap: 12px; min-width: 0 }

@media (max-width: 820px) {
  .hunting { grid-template-columns: minmax(0, 1fr); gap: 4px }
  aside { gap: 8px; padding: 0 6px }
}
