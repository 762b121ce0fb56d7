text { fill: var(--line); font: 700 19px var(--font-heading); text-anchor: middle }
.zone-name { font-size: 15px; letter-spacing: 1.5px; text-transform: uppercase }
.guide { fill: none; stroke: var(--line); stroke-dasharray: 7 3 1.5 3; opacity: .6 }

.arrow { fill: none; stroke: var(--red); stroke-width: 4 }
.tip { fill: var(--red) }
.leader { stroke: var(--line) }
.balloon { fill: var(--paper); stroke: var(--line); stroke-width: 1.6 }
.numeral { font-size: 21px }
.tag { fill: var(--red); font-size: 15px; letter-spacing: 1px }
.new .arrow { stroke-dasharray: 8 5 }
.new .balloon { fill: var(--red); stroke: var(--red) }
.new .numeral { fill: var(--paper) }
.cut { color: var(--green) }
.cut .arrow, .cut .tip { opacity: .18 }

@media screen and (min-width: 1000px) {
  .drawing.exploded { max-height: max(15rem, 40dvh) }
}

@media (prefers-reduced-motion: no-preference) {
  .lifted { animation: lift-off 450ms ease-out }
  .hop { animation: appear 250ms backwards }
}

@keyframes lift-off { from { transform: translateY(62px) } }
@keyframes appear { from { opacity: 0 } }
