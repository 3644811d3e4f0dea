.collection { align-self: start; }
h3 { margin: 0 0 6px; }
p { margin: 0; font: italic 1.02rem/1.25 var(--font-story); }
ul { max-height: 22rem; margin: 0; padding: 0; overflow-y: auto; list-style: none; }
li { margin: 0; padding: 4px; }

.entry {
  display: grid;
  grid-template-columns: 76px minmax(0, 1fr);
  align-items: center;
  gap: 10px;
  width: 100%;
  padding: 4px 6px;
  border: 2px solid var(--ink);
  border-radius: 8px;
  text-align: start;
  cursor: pointer;
}

.entry:hover { background: var(--paper); }
.entry :global(.tangle text) { display: none; }
.entry :global(.arrow[data-conduct="petty"]) { --thickness: 7px; }
.entry :global(.arrow[data-conduct="cruel"]) { --thickness: 17px; }
.facts { display: grid; gap: 2px; line-height: 1.15; }
.result { display: flex; align-items: center; gap: 4px; font-size: 0.8rem; white-space: normal; }

/* Two columns. Beside the editor, the list runs to the foot of the window before it scrolls. */
@media (width >= 1020px) {
  ul {
    --others: 94px; /* The two headings over the list, and the padding under it. */
    --message-room: 0px;
    max-height: max(22rem, 100svh - var(--header-room) - var(--message-room) - var(--others));
  }

  /* About the height of one message. */
  :global(main:has(.message)) ul { --message-room: 48px; }
}

/* One column. The list goes under the editor. */
@media (width < 1020px) {
  .collection { grid-column: 1 / -1; margin-top: 8px; }
}
