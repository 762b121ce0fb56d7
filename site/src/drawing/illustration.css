polygon { stroke: var(--line); stroke-width: 1.1; stroke-linejoin: round; vector-effect: non-scaling-stroke }
.illustration { color: var(--line) }
.face-top { fill: var(--tint, var(--face)) }
.face-front { fill: color-mix(in srgb, var(--tint, var(--face)) 92%, black) }
.face-side { fill: color-mix(in srgb, var(--tint, var(--face)) 76%, black) }
.face-dark { fill: var(--glass) }
.face-accent { fill: var(--yellow) }
