.choice {
  display: flex; align-items: center; justify-content: start; gap: .65rem; width: 100%; padding: .35rem .65rem;
  border: 1px solid var(--faint); line-height: 1.25; text-align: start; white-space: normal; overflow-wrap: anywhere; cursor: pointer;
}
.choice:hover { border-color: var(--green); background: color-mix(in srgb, var(--green) 9%, var(--paper)) }
.choice > :global(svg) { flex: none; color: var(--green); font-size: 1.15rem }
small { display: block; color: var(--muted-foreground) }
.cuts { margin-block: .2rem .1rem; color: var(--amber) }
.choice + h3 { margin-top: .6rem }
