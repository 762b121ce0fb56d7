text { fill: var(--line); font: 700 16px var(--font-heading); text-anchor: middle }
.firewall { fill: none; stroke: var(--faint); stroke-width: 1.5; stroke-dasharray: 14 4 2 4 }
.watermark { fill: var(--faint); opacity: .6; font-size: 42px; letter-spacing: 12px }

.plate polygon { fill: var(--tint); stroke: var(--line); stroke-width: 1.2; stroke-linejoin: round }
.plate .edge { fill: color-mix(in srgb, var(--tint) 72%, black) }
.plate.tint-outside polygon { stroke-dasharray: 5 4 }
.plate.tint-outside .edge { display: none }

.wire { color: var(--blue); fill: currentColor }
.wire path { fill: none; stroke: currentColor; stroke-width: 1.7 }
