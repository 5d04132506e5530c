.hunting { display: grid; grid-template-columns: minmax(0, 1fr) 340px; gap: 16px }

.picker { border-radius: 14px; outline-offset: -2px; cursor: pointer; touch-action: manipulation }

aside { display: flex; flex-direction: column; gap: 12px; min-width: 0 }

@media (max-width: 820px) {
  .hunting { grid-template-columns: minmax(0, 1fr); gap: 4px }
}
