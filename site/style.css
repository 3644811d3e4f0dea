@import "stet/look";

/*
This file has the colors, the type and the buttons. Each view's own styles are beside it in src/.

The window's width picks one of four layouts. A query can't use a variable, so the sheets repeat
these numbers. Each sheet has its queries last, from the widest window to the narrowest, by name.

  wide     1280 and up    Two columns: the wheel and the notebook, then the comic and the street.
  tight    1020 to 1279   The same, with a smaller title, tabs and notes, so that the header keeps
                          to one row with five medals, and the narrow left column fits the window.
  tablet   720 to 1019    One column, with the comic last, and the tabs on a row of their own.
  phone    below 720      The same, with smaller gaps and type, and the comic two panels across.

"Two columns" is wide and tight together, and "one column" is tablet and phone.

There are two lesser limits. Below 1200, the street has smaller type, and in two columns so does the
comic. That isn't 1280, since the right column still has room for the full size when the header and
the left column have run out of it. Below 380, the tabs go two to a row.

A week has to be in sight without scrolling, so the wheel gets the height that the rest leaves.
`--header-room`, in app.css, says what has to follow when a part gets taller.
*/

@palette { color: #2b2233; gray: warm }

:root {
  --ink: #2b2233;
  --paper: #f7edd6;
  --page-white: #fffbee;
  --yellow: #ffd23f;
  --outline: 3px solid var(--ink);
  --font-sans: "Avenir Next", "Trebuchet MS", "Liberation Sans", sans-serif;
  --font-story: "Iowan Old Style", Palatino, Georgia, "Liberation Serif", serif;
}

body {
  min-height: 100dvh;
  background: radial-gradient(#2b223312 1px, transparent 1.4px) 0 0 / 9px 9px, var(--paper);
  color: var(--ink);
}

/* Each way of reading a deed has the same colors wherever it's shown. */
.reads-attack { --tint: #cc2b2b; --wash: #ffb199; --ground: #ee8f78; }
.reads-revenge { --tint: #6d3bb5; --wash: #cdb8f0; --ground: #ab92da; }
.reads-patience { --tint: #14699f; --wash: #b5e3f7; --ground: #8cc7e4; }
.reads-kindness { --tint: #23773b; --wash: #d9f0ad; --ground: #aed583; }

button:not(.plain, [role="tab"]) {
  border: 2px solid var(--ink);
  border-radius: 8px;
  background: var(--page-white);
  box-shadow: 2px 2px 0 var(--ink);
  color: var(--ink);
  font-weight: 700;

  &.primary:enabled, &[aria-pressed="true"] { background: var(--yellow); }
  &:enabled:hover { filter: brightness(0.96); }
  &:enabled:active { translate: 2px 2px; box-shadow: none; }
  &:disabled { box-shadow: none; opacity: 0.45; }
}

dialog {
  border: var(--outline);
  border-radius: 6px;
  background: var(--page-white);
  box-shadow: 8px 8px 0 var(--ink);
  color: var(--ink);
}

h2 { margin: 0; font-size: 1.15rem; font-style: italic; font-weight: 900; text-transform: uppercase; }
dialog h2 + p { margin-top: 8px; }

/* The pen that every drawing is outlined with. */
.inked {
  stroke: var(--ink);
  stroke-width: 2.2;
  stroke-linecap: round;
  stroke-linejoin: round;
}

@keyframes appear { from { opacity: 0; } }
@keyframes stamp { from { opacity: 0; scale: 1.9; } }

@media (prefers-reduced-motion: reduce) {
  *, ::before, ::after { animation: none !important; transition: none !important; }
}
