.turntable { position: relative; }

.dial {
  --turn-time: 0.35s;
  display: block;
  margin: 0 auto;
  height: auto;
  cursor: grab;
  touch-action: none;
  user-select: none;
}

.held { --turn-time: 0s; cursor: grabbing; }
.rotor { transition: rotate var(--turn-time) ease-out; }
.shadow { fill: var(--ink); }

/* It lies in the corner that the round wheel leaves empty, so nothing moves to make room for it. */
.back {
  position: absolute;
  bottom: 4px;
  left: max(0px, 50% - 220px);
  width: 5.6em;
  padding: 2px 0;
  font-size: 0.75rem;
  line-height: 1.1;
  white-space: normal;
}

/* In a short window the wheel gives way, so that the notebook's buttons stay in sight. */
@media (width >= 1020px) {
  .dial { --rest: 440px; width: clamp(180px, 100svh - var(--rest), 100%); }
  :global(main:has(.message)) .dial { --rest: 485px; }
}

@media (width < 1020px) {
  .dial { width: clamp(230px, 100svh - 595px, min(84%, 380px)); }
  .back { padding-block: 7px; }
}
