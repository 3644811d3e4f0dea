.blame {
  display: grid;
  grid-template-columns: auto 1fr auto;
  align-items: center;
  gap: 6px;
  min-height: 3.5rem;
  padding: 4px 8px 4px 6px;
  border: var(--outline);
  border-radius: 4px;
  background: var(--page-white);
}

p { margin: 0; font: 0.98rem/1.15 var(--font-story); text-align: center; text-wrap: balance; }

/* Tight. There's room for five names on three lines, so that turning moves nothing below. */
@media (1020px <= width < 1280px) {
  .blame { min-height: 3.7rem; padding-block: 1px; }
  p { font-size: 0.95rem; line-height: 1.1; }
}

/* One column. The wheel scrolls out of sight, so its buttons stay with the comic and the doors. */
@media (width < 1020px) {
  .blame { position: sticky; top: 0; z-index: 1; }
}
