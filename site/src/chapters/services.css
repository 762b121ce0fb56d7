h3 { margin: .5rem 0 -.35rem }
.service button { min-width: 5.2rem }
.service > :global(svg) { color: var(--muted-foreground); font-size: 1.25rem }

.service .opening { color: var(--blue); font-size: .75rem }

.fitted { background: color-mix(in srgb, var(--green) 8%, var(--paper)) }
.fitted > :global(svg) { color: var(--green) }

.unavailable { background: repeating-linear-gradient(135deg, transparent 0 7px, color-mix(in srgb, var(--red) 8%, transparent) 7px 9px) }
.unavailable > :global(svg), .unavailable .reason, .unavailable button { color: var(--red) }
