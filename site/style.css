@import "stet/look";

@palette { color: #b3261e; gray: warm; buttons: ink }

/* By day it's a printed workshop manual, and in dark mode a blueprint. */
:root {
  --radius: 3px;
  --font-size: 15px;
  --font-sans: "Helvetica Neue", Helvetica, Arial, "Liberation Sans", sans-serif;
  --font-heading: "Avenir Next Condensed", "Arial Narrow", "Liberation Sans Narrow", "Roboto Condensed", sans-serif-condensed, sans-serif;
  --font-notation: ui-monospace, Menlo, Consolas, "Liberation Mono", monospace;

  --desk: light-dark(#f1ebdc, #0e1a2b);
  --paper: light-dark(#fffdf6, #14253d);
  --line: light-dark(#221f1a, #dfe9f7);
  --faint: light-dark(#d9d1bd, #324a6b);
  --face: light-dark(#ffffff, #35547f);
  --glass: light-dark(#37352f, #0b1524);
  --yellow: #f6c51d;
  --red: light-dark(#c0251b, #ff8b7e);
  --green: light-dark(#1c6b3c, #7fdca4);
  --blue: light-dark(#17559f, #8fc2ff);
}

html, body { background: var(--desk) }

/* A zone has the same color wherever it's shown. */
.tint-guest { --tint: light-dark(#fbe29a, #6b5a22) }
.tint-office { --tint: light-dark(#c3dbf2, #2a5a8c) }
.tint-staff { --tint: light-dark(#f8cfdd, #743a55) }
.tint-payments { --tint: light-dark(#c4e4bf, #2b6442) }
.tint-security { --tint: light-dark(#dacdf0, #54458a) }
.tint-building { --tint: light-dark(#f8cba6, #7c4a28) }
.tint-own { --tint: light-dark(#e4e0d5, #47525f) }
.tint-outside { --tint: var(--paper) }

.drawing { display: block; width: 100%; height: auto }
