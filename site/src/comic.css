.comic {
  --gutter: 12px;
  display: grid;
  grid-template: repeat(2, 1fr) / repeat(3, minmax(0, 1fr));
  gap: var(--gutter);
  margin: 0;
  padding: 0;
  list-style: none;
}

/* Every panel lies in the first cell and is shifted to its own, so that it slides when the order changes. */
.panel {
  --column: 0;
  --row: 0;
  grid-area: 1 / 1;
  translate: calc(var(--column) * (100% + var(--gutter))) calc(var(--row) * (100% + var(--gutter)));
  display: flex;
  flex-direction: column;
  margin: 0;
  overflow: hidden;
  border: var(--outline);
  border-radius: 4px;
  background: var(--wash);
  transition: translate 0.35s ease, background-color 0.35s;
  animation: appear 0.35s;
}

/* It keeps room for the longest caption's lines, so that turning the wheel moves nothing below. */
.caption {
  --lines: 3;
  --edges: 12px; /* The padding and the border. */
  flex: 1;
  min-height: calc(var(--lines) * 1lh + var(--edges));
  margin: 0;
  padding: 5px 9px;
  border-bottom: 2px solid var(--ink);
  background: var(--page-white);
  font: 0.95rem/1.2 var(--font-story);
}

.caption strong { color: var(--tint); }

.punchline {
  display: flex;
  align-items: center;
  justify-content: space-between;
  gap: 6px;
  height: 2.6rem;
  padding: 0 8px 5px;
  background: var(--ground);
}

q {
  position: relative;
  padding: 3px 10px;
  border: 2px solid var(--ink);
  border-radius: 14px;
  background: white;
  font-size: 0.78rem;
  font-weight: 700;
  line-height: 1.1;
  quotes: none;
}

q::before {
  content: "";
  position: absolute;
  top: -7px;
  left: 28px;
  width: 10px;
  height: 10px;
  border: solid var(--ink);
  border-width: 2px 0 0 2px;
  background: linear-gradient(135deg, white 60%, transparent 60%);
  rotate: 45deg;
}

.stamp {
  padding: 1px 7px;
  border: 2px solid var(--ink);
  background: var(--tint);
  color: white;
  font-size: 0.85rem;
  font-style: italic;
  font-weight: 900;
  text-transform: uppercase;
  white-space: nowrap;
  rotate: -5deg;
  animation: stamp 0.3s ease-out;
}

/* All but a phone. The panels go three across. */
@media (width >= 720px) {
  .panel:nth-child(3n + 2) { --column: 1; }
  .panel:nth-child(3n) { --column: 2; }
  .panel:nth-child(n + 4) { --row: 1; }
}

/* Two columns. The comic is shorter, since the doors have to be in sight under it. */
@media (width >= 1020px) {
  .comic { --gutter: 8px; }
  .caption { --edges: 9px; padding-block: 3px; }
  .punchline { height: 2.35rem; }
}

/* Two columns, below 1200. Smaller type keeps the longest caption to its three lines. */
@media (1020px <= width < 1200px) {
  .caption { font-size: 0.88rem; }
  .stamp { font-size: 0.72rem; }
}

/* Phone. The panels go two across. */
@media (width < 720px) {
  .comic { --gutter: 8px; grid-template: repeat(3, 1fr) / repeat(2, minmax(0, 1fr)); }
  .panel:nth-child(2n) { --column: 1; }
  .panel:nth-child(n + 3) { --row: 1; }
  .panel:nth-child(n + 5) { --row: 2; }
  .caption { --lines: 4; padding-inline: 6px; font-size: 0.85rem; }
  .punchline { flex-direction: column; gap: 2px; height: 4rem; padding-inline: 5px; }
  q { align-self: start; font-size: 0.72rem; }
  .stamp { align-self: end; font-size: 0.7rem; }
}
