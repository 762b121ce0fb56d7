@import "stet/look";

@palette { color: #b3261e; gray: warm; buttons: ink }

/* By day it's a printed workshop manual, and in dark mode a blueprint. */
:root {
  --radius: 3px;
  --font-size: 15px;
  --font-sans: "Helvetica Neue", Helvetica, Arial, "Liberation Sans", sans-serif;
  --font-heading: "Avenir Next Condensed", "Arial Narrow", "Liberation Sans Narrow", "Roboto Condensed", sans-serif-condensed, sans-serif;
  --font-notation: ui-monospace, Menlo, Consolas, "Liberation Mono", monospace;

  --desk: light-dark(#f1ebdc, #0e1a2b);
  --paper: light-dark(#fffdf6, #14253d);
  --line: light-dark(#221f1a, #dfe9f7);
  --faint: light-dark(#d9d1bd, #324a6b);
  --face: light-dark(#ffffff, #35547f);
  --glass: light-dark(#37352f, #0b1524);
  --yellow: #f6c51d;
  --red: light-dark(#c0251b, #ff8b7e);
  --amber: light-dark(#785400, #f0cf78);
  --green: light-dark(#1c6b3c, #7fdca4);
  --blue: light-dark(#17559f, #8fc2ff);

  /* Stet's widgets are printed on the same paper. */
  --background: var(--paper);
  --card: var(--paper);
  --popover: var(--paper);
  --secondary: light-dark(#f0e9d6, #1a2e4c);
  --accent: var(--secondary);
  --input: light-dark(#7d7768, #7f95b5);

  /* The palette would ring the focus in red, which is kept for what's refused. */
  --ring: var(--blue);
}

input { caret-color: currentColor }

@media screen {
  html, body { background: var(--desk) }
}

/* A zone has the same color wherever it's shown. */
.tint-guest { --tint: light-dark(#fbe29a, #6b5a22) }
.tint-office { --tint: light-dark(#c3dbf2, #2a5a8c) }
.tint-staff { --tint: light-dark(#f8cfdd, #743a55) }
.tint-payments { --tint: light-dark(#c4e4bf, #2b6442) }
.tint-security { --tint: light-dark(#dacdf0, #54458a) }
.tint-building { --tint: light-dark(#f8cba6, #7c4a28) }
.tint-own { --tint: light-dark(#e4e0d5, #47525f) }
.tint-outside { --tint: var(--paper) }

.drawing { display: block; width: 100%; height: auto }

/* A route runs down to the right, so the zoom buttons go in the free corner above it. */
.zoom :has(> button) { inset: 0 0 auto auto }

@media screen and (max-width: 600px) {
  .drawing { padding-top: 1.75rem }
}

@media screen and (min-width: 1000px) {
  .drawing { max-height: max(22rem, 100dvh - 22.5rem) }
}

/* A warning has one button, under its words. It's "Got it" and not ×, since F8 goes to that one. */
.toast[data-kind=warning] { flex-wrap: wrap; justify-content: end; row-gap: .3rem }
.toast[data-kind=warning] > span { flex-basis: 100% }
.toast[data-kind=warning] .toast-dismiss { display: none }

/* These are the manual's house style, which every chapter shares. */
h2, h3, p { margin: 0 }
h2 { font: 700 1.5rem/1.15 var(--font-heading) }
h3 { font: 700 .95rem/1.2 var(--font-heading); letter-spacing: .08em; text-transform: uppercase }
button:not(.plain, .ghost, .primary, [role]) { border: 1px solid var(--faint) }
.lead { color: var(--muted-foreground) }
.nothing { padding: 1.25rem; border: 1px dashed var(--muted-foreground); color: var(--muted-foreground); text-align: center }

.caption { display: flex; flex-wrap: wrap; align-items: center; gap: .5rem; padding-bottom: .6rem; border-bottom: 1.5px solid var(--line) }
.caption h2 { flex: 1 1 18rem; overflow-wrap: anywhere }
.caption h2 span { margin-right: .3rem; color: var(--red) }

.entries { margin: 0; padding: 0; border: 1px solid var(--faint); outline: 0; background: var(--paper); list-style: none }
.entries:not(:has(li)) { display: none }
.entries > li { display: flex; align-items: center; gap: .65rem; margin: 0; padding: .55rem .7rem }
.entries > li + li { border-top: 1px solid var(--faint) }
.entries > li > * { flex: none }
.entries > li > div { flex: 1; min-width: 0; line-height: 1.3; overflow-wrap: anywhere }
.entries > .shown { box-shadow: inset 0 0 0 2px var(--line) }
.entries small { display: block; margin-top: .1rem; color: var(--muted-foreground) }

.box { display: grid; gap: .7rem; max-width: none; padding: .9rem; border: 1px solid var(--faint); background: var(--paper) }
.box footer { display: flex; flex-wrap: nowrap; align-items: center; justify-content: space-between; gap: .75rem; margin: 0 }
.box footer p { font-size: .85rem; line-height: 1.3 }
.box footer button { flex: none }
.pair { display: grid; grid-template-columns: repeat(2, minmax(0, 1fr)); align-items: start; gap: .7rem }
.pair :is(select, input) { width: 100%; min-width: 0 }

.swatch { display: flex; align-items: center; gap: .4rem; margin: 0 }
.swatch::before { content: ""; width: 1.1rem; height: .7rem; border: 1px solid var(--line); background: var(--tint); transform: skewX(-25deg) }
.swatch.tint-outside::before { border-style: dashed }
