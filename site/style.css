@import "stet/look";

@palette { color: #5b3220; gray: warm }

/* The slip is printed in brown. She ticks it in blue, and causes are ruled through in red. */
:root {
  --bench: #2a1710;
  --paper: #fbf5e6;
  --paper-shade: #f2e8d1;
  --paper-bright: #fffdf7;
  --print: #33201a;
  --print-faint: #75604f;
  --rule: #d6c6a8;
  --blue-pen: #1f419b;
  --red-pen: #b3261e;
  --green-pen: #23663f;

  --font-sans: "Iowan Old Style", Charter, Georgia, "Liberation Serif", serif;
  --font-heading: var(--font-sans);
  --font-label: "Avenir Next Condensed", "Arial Narrow", "Liberation Sans Narrow", sans-serif-condensed, sans-serif;
  --font-typed: "Courier Prime", "Liberation Mono", Menlo, Consolas, monospace;
  --font-size: 17px;
  --radius: 3px;
}

/* The drawings take their colors from the kind of chocolate. */
.chocolate-dark { --cocoa: #512c1c; --cocoa-deep: #2e160d; --cocoa-shine: #fff0e040; --bloom: #d9c9b8 }
.chocolate-milk { --cocoa: #8d5632; --cocoa-deep: #60361c; --cocoa-shine: #fff0e04d; --bloom: #ead9c4 }
.chocolate-white { --cocoa: #dfc68e; --cocoa-deep: #b3965a; --cocoa-shine: #ffffff80; --bloom: #fffcf2 }

html {
  background: radial-gradient(120% 50rem at 50% 0, #4d2c1d, transparent) no-repeat var(--bench);
}

body {
  background: none;
}

button:not(.plain, .primary) {
  border: 1px solid var(--print-faint);
  background: var(--paper-bright);
  color: var(--print);
}

dialog {
  background: var(--paper);
  color: var(--print);
}

h1, h2, h3, h4, p, ol, ul, figure {
  margin: 0;
}

/* These take the focus only so that a keyboard or a screen reader goes on from them. */
[tabindex="-1"] {
  outline: none;
}

.caption {
  font: 700 0.8rem/1.3 var(--font-label);
  letter-spacing: 0.12em;
  text-transform: uppercase;
}

/* This keeps whatever is scrolled to clear of the margin, when that's at the foot of the window. */
@media (width < 60rem) and (height > 30rem) {
  html { scroll-padding-bottom: 7rem }
}

@media (prefers-reduced-motion: no-preference) {
  html { scroll-behavior: smooth }
}

@media (prefers-reduced-motion: reduce) {
  * { animation: none !important; transition: none !important }
}

@media print {
  :root { --paper: white; --font-size: 12px; font-size: 12px; background: none; print-color-adjust: exact }
}
