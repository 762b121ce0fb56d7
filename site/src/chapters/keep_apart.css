.separation > :global(svg) { color: var(--green); font-size: 1.35rem }
.separation.waiting { background: color-mix(in srgb, var(--yellow) 18%, var(--paper)) }
.separation.waiting > :global(svg), .separation.waiting small { color: var(--red) }
.separation .caveat { color: var(--red) }
