.notes { display: grid; grid-template-columns: repeat(auto-fit, minmax(min(19rem, 100%), 1fr)); gap: 1rem 2rem }
.notes section { display: grid; align-content: start; gap: .5rem }

.callouts { display: grid; gap: .6rem; margin: 0; padding: 0; list-style: none; counter-reset: callout }
.callouts li { position: relative; margin: 0; padding-left: 2.3rem; line-height: 1.3; overflow-wrap: anywhere; counter-increment: callout }
.callouts li::before {
  content: counter(callout); position: absolute; left: 0; top: .1rem; display: grid; place-items: center; width: 1.7rem; height: 1.7rem;
  border: 1.5px solid var(--line); border-radius: 50%; font: 700 1rem/1 var(--font-heading);
}
.callouts .new::before { border-color: var(--red); background: var(--red); color: var(--paper) }
.callouts p { color: var(--muted-foreground); font-size: .875rem }
