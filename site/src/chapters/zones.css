.entries > li { padding-block: .15rem }
.absent > :global(svg), .absent strong { opacity: .55 }
.picker { width: 11.5rem }
small.refusal { margin-left: auto; padding-left: .75rem; color: var(--red) }
