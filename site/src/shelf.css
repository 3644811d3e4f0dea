.bookcase { max-width: 100%; outline: none; }
.shelf { display: flex; gap: 4px; margin: 0; border: 0; box-shadow: none; }

.shelf :global([role="tab"]) {
  margin: 0;
  padding: 5px 12px;
  border: 0;
  border-radius: 8px;
  box-shadow: none;
  color: var(--ink);
  font-weight: 700;
}

.shelf :global([role="tab"][aria-selected="true"]) { background: var(--ink); color: var(--page-white); }

/* All but wide. */
@media (width < 1280px) {
  .shelf { gap: 0; }
  .shelf :global([role="tab"]) { gap: 3px; padding-inline: 7px; font-size: 0.82rem; }
}

/* One column. The tabs go under the title. */
@media (width < 1020px) {
  .bookcase { order: 1; width: 100%; }
}

/* Phone. */
@media (width < 720px) {
  .shelf { display: grid; grid-template-columns: repeat(3, auto); }
  .shelf :global([role="tab"]) { min-height: 2rem; padding-inline: 4px; font-size: 0.78rem; }
}

/* Phone, below 380. Three tabs don't fit a row. */
@media (width < 380px) {
  .shelf { grid-template-columns: 1fr 1fr; }
}
