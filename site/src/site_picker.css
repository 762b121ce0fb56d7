.stack { --gap: .6rem; outline: 0 }
.sample-site { display: flex; align-items: center; justify-content: start; gap: .75rem; width: 100%; padding: .2rem .6rem; border: 1px solid var(--faint); text-align: start; cursor: pointer }
.sample-site:hover { border-color: var(--line) }
.sample-site > :global(svg) { flex: none }
small { display: block; color: var(--muted-foreground); line-height: 1.3 }
