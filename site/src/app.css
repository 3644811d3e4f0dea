main {
  max-width: 1400px;
  margin: 0 auto;
  padding: 10px clamp(10px, 2vw, 28px) 24px;
  background: none;
  color: var(--ink);
}

.spread {
  display: grid;
  grid-template:
    "desk strip" auto
    "round strip" 1fr
    "round street" auto / minmax(280px, 29%) minmax(0, 1fr);
  gap: 10px 22px;
}

main :global([role="tabpanel"]) { margin: 12px 0 0; padding: 0; }
header { display: flex; flex-wrap: wrap; align-items: center; gap: 8px 12px; }
.desk { grid-area: desk; display: flex; flex-direction: column; justify-content: space-between; }
.tools { display: flex; align-items: center; gap: 8px; margin-bottom: 8px; }
.premise { margin: 0 0 10px; font: 1.02rem/1.25 var(--font-story); text-align: center; }
.premise b { white-space: nowrap; }
.strip { grid-area: strip; }
.street { grid-area: street; }
.round { grid-area: round; }

h1 {
  margin: 0 auto 0 0;
  padding: 2px 14px;
  border: var(--outline);
  background: var(--yellow);
  box-shadow: 4px 4px 0 var(--ink);
  font-size: clamp(1.25rem, 5vw, 1.9rem);
  font-style: italic;
  font-weight: 900;
  text-transform: uppercase;
  rotate: -1.5deg;
}

/*
`--header-room` is the height above the game or the editor: the page's padding, the header and the
gap under it, as measured with a touch screen and five medals. The wheel and the editor's list are
sized by it, so if the header gets taller, add as much here and they follow. If anything else in
the wheel's column gets taller, add to `--others` in wheel.css.
*/

/* Two columns. */
@media (width >= 1020px) {
  main { --header-room: 66px; padding-block: 8px 6px; }
  main :global([role="tabpanel"]) { margin-top: 8px; }
  .spread { row-gap: 6px; }
  .tools { margin-top: 3px; }
}

/* Tight. With a medal on every tab, the header still takes one row. */
@media (1020px <= width < 1280px) {
  header { column-gap: 6px; }
  h1 { padding-inline: 8px; font-size: 1.25rem; }
  .tools { margin-bottom: 6px; }
  .premise { margin-bottom: 4px; font-size: 0.95rem; }
}

/* One column. All that a week takes is on one screen, and the comic comes straight after it. */
@media (width < 1020px) {
  main { --header-room: 126px; }
  .spread { display: flex; flex-direction: column; }
  .desk { display: contents; }
  .tools, .premise { margin-bottom: 0; }
  .strip { order: 1; }
}

/* Phone. */
@media (width < 720px) {
  main { padding-top: 8px; }
  main :global([role="tabpanel"]) { margin-top: 6px; }
  header { row-gap: 4px; }
  .spread { gap: 4px; }
  .premise { font-size: 0.95rem; }
}
