.cover {
  display: flex; flex-wrap: wrap; align-items: center; justify-content: space-between; gap: .5rem 1.5rem;
  padding: .6rem 1.25rem; background: var(--yellow); color: #221f1a;
  --ring: #17559f; /* The cover is yellow in dark mode too, where a pale ring would be lost. */
}
h1 { display: flex; align-items: center; gap: .6rem; margin: 0; color: inherit; font: 700 1.7rem/1 var(--font-heading); text-transform: uppercase; letter-spacing: .01em }

.tools { display: flex; align-items: center; gap: .25rem; min-width: 0 }
.tools button { flex: none; color: inherit }
.tools button:hover { color: inherit; background: #0002 }
.site-name { width: 16rem; min-width: 0; margin-right: .25rem; border-color: #221f1a; background: #fffdf6; color: inherit; font-weight: 700 }

@media screen and (max-width: 600px) {
  .cover { padding-inline: .75rem }
  h1 { font-size: 1.35rem }
}

@media print { .cover { display: none } }
