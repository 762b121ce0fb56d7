text { fill: var(--line); font: 700 16px var(--font-heading); text-anchor: middle }
.firewall { fill: none; stroke: var(--faint); stroke-width: 1.5; stroke-dasharray: 14 4 2 4 }
.watermark { fill: var(--faint); opacity: .6; font-size: 42px; letter-spacing: 12px }

.plate polygon { fill: var(--tint); stroke: var(--line); stroke-width: 1.2; stroke-linejoin: round }
.plate .edge { fill: color-mix(in srgb, var(--tint) 72%, black) }
.plate.tint-outside polygon { stroke-dasharray: 5 4 }
.plate.tint-outside .edge { display: none }

.wire { color: var(--blue); fill: currentColor }
.wire path { fill: none; stroke: currentColor; stroke-width: 1.7 }

.seat { cursor: pointer; outline: 0 }
.seat, .wire { transition: opacity 200ms }
.seat.faded { opacity: .33 }
.wire.faded { opacity: .12 }
.halo { fill: transparent; stroke-width: 2 }
.seat:is(:hover, :focus-visible) { opacity: 1 }
.seat:is(:hover, :focus-visible) .halo { stroke: var(--blue); stroke-dasharray: 5 4 }
.seat[aria-pressed=true] .halo { fill: var(--paper); stroke: var(--blue); stroke-width: 3 }
.distance circle { fill: var(--blue) }
.distance text { fill: var(--paper) }
