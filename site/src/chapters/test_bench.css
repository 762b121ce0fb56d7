/* The least height keeps the samples below from jumping as the verdict changes. */
.reading { display: grid; align-content: start; gap: .3rem; min-height: 11.5rem; border-top: 1px solid var(--faint); padding-top: .4rem; font-size: .9rem; line-height: 1.3; overflow-wrap: anywhere }
.reading button, .segmented { justify-self: start }

.rig { display: flex; align-items: center; gap: .3rem; color: var(--red) }
.nameless { display: grid; place-items: center; width: 76px; height: 76px; color: var(--muted-foreground); font-size: 2.5rem }
.rig i { flex: 1; border-top: 3px solid }
.rig:not(.allow) .onward { border-top: 2px dotted var(--faint) }
.stamp { padding: .1rem .6rem; border: 4px double; font: 700 1.35rem/1.3 var(--font-heading); letter-spacing: .08em; text-transform: uppercase; white-space: nowrap; rotate: -5deg }

.entries > li { padding: 0 }
.sample { display: flex; justify-content: space-between; gap: .5rem; width: 100%; padding: .35rem .7rem; font-size: .9rem; text-align: start; cursor: pointer }
.sample:hover { background: color-mix(in srgb, var(--yellow) 18%, transparent) }
b { color: var(--red); font: 700 .8rem/1.7 var(--font-notation); white-space: nowrap }
.allow { color: var(--green) }
