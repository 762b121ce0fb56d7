label { grid-template-columns: 5.5rem minmax(0, 1fr); align-items: center; gap: .5rem; margin: 0; line-height: 1.15 }
.number-field { grid-column: 2; width: 100%; min-width: 0; font: .8rem var(--font-notation) }
.refused { color: var(--red); font-size: .85rem; line-height: 1.3; overflow-wrap: anywhere }
