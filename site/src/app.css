.chapters { gap: 0; margin: 0; padding: 0 1.25rem; border: 0; box-shadow: none; background: #221f1a }
.chapters :global([role=tab]) {
  gap: .5rem; height: auto; margin: 0; padding: .6rem 1.1rem; border: 0; border-radius: 0; box-shadow: none;
  color: #f1ebdc; font: 700 1.05rem var(--font-heading); letter-spacing: .04em; text-transform: uppercase;
}
.chapters :global([role=tab][aria-selected=true]) { background: var(--desk); color: var(--line) }
b { padding: 0 .4em; background: var(--yellow); color: #221f1a }

.reminder { color: #d9480f }
.next { justify-self: end }

main { min-height: 0; padding: 0 }
.spread { display: grid; grid-template-columns: minmax(0, 1fr); margin: 0; padding: 0 }
.instructions, .figure { display: grid; grid-template-columns: minmax(0, 1fr); grid-auto-rows: max-content; gap: .8rem; padding: 1.1rem 1.25rem; position: relative }
.figure { margin: .75rem; border: 1.5px solid var(--line); outline: 0; background: var(--paper) }

/* On a narrow screen the figure comes first, or it would be lost below the catalog. */
@media screen and (width < 1000px) {
  .illustrated .figure { order: -1 }
}

/* On a wide screen the two pages of a spread sit side by side, and each scrolls by itself. */
@media screen and (min-width: 1000px) {
  .manual { display: grid; grid-template-rows: auto auto minmax(0, 1fr); height: 100dvh }
  .spread { grid-template-columns: clamp(24rem, 32vw, 31rem) minmax(0, 1fr); grid-template-rows: minmax(0, 1fr); height: 100% }
  .instructions, .figure { overflow-y: auto }
  .figure { margin: 1rem 1.25rem 1rem .25rem; box-shadow: 4px 4px 0 var(--faint) }
}

/* Notices go under the route, in the figure's left half, or they'd cover a remedy that's waiting for another click. */
@media screen and (min-width: 1060px) {
  .beside-remedies { --toasts-inset: auto calc(50vw - clamp(24rem, 32vw, 31rem) / 2 + .5rem) 1rem auto }
}

@media screen and (max-width: 600px) {
  .chapters { padding: 0 }
  .chapters :global([role=tab]) { flex: 1 1 auto; padding: .7rem .3rem; font-size: .9rem; letter-spacing: 0 }
  b { display: none }
  .instructions, .figure { padding-inline: .75rem }
}

@media print {
  .chapters, .instructions, .figure :global(.caption button) { display: none }
  .spread, .figure { display: block; margin: 0; padding: 0; border: 0; background: none }
  .figure > :global(*) { margin-bottom: .6rem }
}
