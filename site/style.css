@import "stet/look";

@palette { color: #2b2233; gray: warm }

:root {
  --ink: #2b2233;
  --paper: #f7edd6;
  --page-white: #fffbee;
  --yellow: #ffd23f;
  --outline: 3px solid var(--ink);
  --font-sans: "Avenir Next", "Trebuchet MS", "Liberation Sans", sans-serif;
  --font-story: "Iowan Old Style", Palatino, Georgia, "Liberation Serif", serif;
}

body {
  min-height: 100dvh;
  background: radial-gradient(#2b223312 1px, transparent 1.4px) 0 0 / 9px 9px, var(--paper);
  color: var(--ink);
}

/* Each way of reading a deed has the same colors wherever it's shown. */
.reads-attack { --tint: #cc2b2b; --wash: #ffb199; --ground: #ee8f78; }
.reads-revenge { --tint: #6d3bb5; --wash: #cdb8f0; --ground: #ab92da; }
.reads-patience { --tint: #14699f; --wash: #b5e3f7; --ground: #8cc7e4; }
.reads-kindness { --tint: #23773b; --wash: #d9f0ad; --ground: #aed583; }

button:not(.plain, [role="tab"]) {
  border: 2px solid var(--ink);
  border-radius: 8px;
  background: var(--page-white);
  box-shadow: 2px 2px 0 var(--ink);
  color: var(--ink);
  font-weight: 700;

  &.primary:enabled, &[aria-pressed="true"] { background: var(--yellow); }
  &:enabled:hover { filter: brightness(0.96); }
  &:enabled:active { translate: 2px 2px; box-shadow: none; }
  &:disabled { box-shadow: none; opacity: 0.45; }
}

dialog {
  border: var(--outline);
  border-radius: 6px;
  background: var(--page-white);
  box-shadow: 8px 8px 0 var(--ink);
  color: var(--ink);
}

h2 { margin: 0; font-size: 1.15rem; font-style: italic; font-weight: 900; text-transform: uppercase; }
dialog h2 + p { margin-top: 8px; }

/* The pen that every drawing is outlined with. */
.inked {
  stroke: var(--ink);
  stroke-width: 2.2;
  stroke-linecap: round;
  stroke-linejoin: round;
}

@keyframes appear { from { opacity: 0; } }
@keyframes stamp { from { opacity: 0; scale: 1.9; } }

@media (prefers-reduced-motion: reduce) {
  *, ::before, ::after { animation: none !important; transition: none !important; }
}
