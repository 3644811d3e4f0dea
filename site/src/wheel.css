.turntable { position: relative; }

.dial {
  --turn-time: 0.35s;
  display: block;
  margin: 0 auto;
  height: auto;
  cursor: grab;
  touch-action: none;
  user-select: none;
}

.held { --turn-time: 0s; cursor: grabbing; }
.rotor { transition: rotate var(--turn-time) ease-out; }
.shadow { fill: var(--ink); }

/* It lies in the corner that the round wheel leaves empty, so nothing moves to make room for it. */
.back {
  position: absolute;
  bottom: 4px;
  left: max(0px, 50% - 220px);
  width: 5.6em;
  padding: 2px 0;
  font-size: 0.75rem;
  line-height: 1.1;
  white-space: normal;
}

/*
In a short window the wheel gives way, so that the notebook's buttons stay in sight. Its size is the
window's height, less the header's room (see app.css) and `--others`, which is all else in its
column. That was measured with a touch screen and the longest advice, and has a few pixels to spare.
*/

/* Two columns. */
@media (width >= 1020px) {
  .dial {
    --others: 374px; /* The tools, the premise, the blame, the notebook and the page's padding. */
    --message-room: 0px;
    width: clamp(180px, 100svh - var(--header-room) - var(--message-room) - var(--others), 100%);
  }

  /* About the height of one message. */
  :global(main:has(.message)) .dial { --message-room: 45px; }
}

/* One column. The page scrolls anyway, so the wheel doesn't give way to a message. */
@media (width < 1020px) {
  .dial {
    --others: 469px; /* On a phone, the tools, the premise, the blame, the street and the notebook. */
    width: clamp(230px, 100svh - var(--header-room) - var(--others), min(84%, 380px));
  }

  .back { padding-block: 7px; }
}
