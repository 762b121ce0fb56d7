.zone-lines { margin: 0; padding: 0; list-style: none }
.zone-lines li { margin: 0; padding-left: 3em; text-indent: -3em }
.zone-lines, .term { font: .8rem/1.5 var(--font-notation) }
.marked { scroll-margin: 4rem }
b { color: var(--red) }
b.term { font-weight: 700 }
b.allow { color: var(--green) }
.note { display: block; min-width: 10rem; color: var(--muted-foreground); font-size: .8rem; overflow-wrap: anywhere }
.rules :global(tr) { --row-background: var(--paper) }
.rules :global(:is(td, th)) { height: auto; padding: .25rem .5rem; line-height: 1.25 }

@media screen {
  .rules :global(tr:has(.marked)) { --row-background: color-mix(in srgb, var(--yellow) 30%, var(--paper)) }
}

/* The table's box is a little wider than the figure, and would run over the paper's edge. */
@media print {
  .rules { margin-inline: 0; padding-inline: 0 }
}
