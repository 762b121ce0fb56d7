@import "stet/look";

@palette { color: #b3261e; gray: warm; buttons: ink }

/* By day it's a printed workshop manual, and in dark mode a blueprint. */
:root {
  --radius: 3px;
  --font-size: 15px;
  --font-sans: "Helvetica Neue", Helvetica, Arial, "Liberation Sans", sans-serif;
  --font-heading: "Avenir Next Condensed", "Arial Narrow", "Liberation Sans Narrow", "Roboto Condensed", sans-serif-condensed, sans-serif;
  --font-notation: ui-monospace, Menlo, Consolas, "Liberation Mono", monospace;

  --desk: light-dark(#f1ebdc, #0e1a2b);
  --paper: light-dark(#fffdf6, #14253d);
  --line: light-dark(#221f1a, #dfe9f7);
  --faint: light-dark(#d9d1bd, #324a6b);
  --face: light-dark(#ffffff, #35547f);
  --glass: light-dark(#37352f, #0b1524);
  --yellow: #f6c51d;
  --red: light-dark(#c0251b, #ff8b7e);
  --green: light-dark(#1c6b3c, #7fdca4);
  --blue: light-dark(#17559f, #8fc2ff);
}

body { background: var(--desk) }
