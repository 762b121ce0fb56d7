.legend { display: flex; flex-wrap: wrap; justify-content: center; gap: .25rem 1.1rem; margin: 0; padding: 0; font-size: .85rem }
.hint { margin: 0; text-align: center; font-size: .85rem }
#reach { color: var(--blue); font-weight: 700 }

.ruled-out { display: flex; flex-wrap: wrap; align-items: center; gap: .4rem; padding-top: .7rem; border-top: 1px solid var(--faint) }
.ruled-out h3 { flex-basis: 100% }
.ruled-out button { color: var(--red) }
