p { margin: 0; font: 1.02rem/1.25 var(--font-story); }

.notebook {
  display: flex;
  flex-direction: column;
  gap: 6px;
  min-height: 100%;
  padding: 10px 14px 14px;
  border: var(--outline);
  border-radius: 4px;
  background: var(--page-white);
}

/* The line about par stays beside the week, where there's room for it to take two lines. */
header { display: flex; align-items: center; justify-content: space-between; gap: 8px; min-height: 1.8rem; }
h2 { flex: none; }
header small { text-align: end; text-wrap: balance; }
small { color: inherit; font-size: 0.8rem; line-height: 0.9rem; }
.advice { flex: 1; min-height: 3lh; }
.actions { display: flex; gap: 6px; margin-top: 4px; }

/* Where the other three leave it too little room, its words take two lines. */
.actions .primary {
  flex: 1;
  height: auto;
  min-width: 0;
  padding-inline: 4px;
  line-height: 1.1;
  white-space: normal;
  text-wrap: balance;
}

/* Tight. There's room for the longest advice, so that the buttons stay where they are. */
@media (1020px <= width < 1280px) {
  .advice { min-height: 4lh; }
}

/* Tight, and phone. */
@media (1020px <= width < 1280px), (width < 720px) {
  p { font-size: 0.95rem; line-height: 1.2; }
  .notebook { gap: 3px; padding: 3px 10px 8px; }
  .actions { margin-top: 2px; }
}
