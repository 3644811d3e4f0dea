.editor {
  display: grid;
  grid-template-columns: minmax(0, 6fr) minmax(22rem, 7fr) minmax(0, 5fr);
  align-items: center;
  gap: 10px 24px;
  max-width: 72rem;
  margin: 0 auto;
  padding: 12px 22px 16px;
  border: var(--outline);
  border-radius: 4px;
  background: var(--page-white);
}

h2 { grid-column: 1 / -1; }
.preview :global(.tangle) { max-width: 310px; margin: 0 auto; }
.outlook { margin: 8px 0 0; font: 700 1.15rem/1.25 var(--font-story); text-align: center; }
.hopeless { color: #b32020; }

.choices { display: grid; gap: 6px; }

.choice {
  display: grid;
  grid-template-columns: 36px 4.1rem minmax(0, 1fr) auto minmax(0, 1fr);
  align-items: center;
  gap: 6px;
}

.choice :global(.cameo) { width: 36px; height: 38px; }
select { width: 100%; min-width: 0; border: 2px solid var(--ink); color: var(--ink); font-weight: 700; }
.surprise {
  display: grid;
  grid-template-columns: auto auto minmax(6.5rem, 1fr);
  align-items: center;
  gap: 8px;
  margin-top: 4px;
  padding-top: 10px;
  border-top: 2px dashed var(--ink);
}

footer { display: grid; grid-template-columns: 2fr 1fr; gap: 10px; margin-top: 6px; }

/* Two columns. A long list doesn't push the controls down. */
@media (width >= 1020px) {
  .editor { align-items: start; }
}

/* One column. The preview stays beside the controls, except on a phone. */
@media (width < 1020px) {
  .editor { grid-template-columns: minmax(0, 6fr) minmax(22rem, 7fr); }
}

/* Phone. */
@media (width < 720px) {
  .editor { grid-template-columns: minmax(0, 1fr); padding-inline: 10px; }
  .preview :global(.tangle) { max-width: 220px; }
}
