.dial {
  --turn-time: 0.35s;
  display: block;
  align-self: center;
  height: auto;
  cursor: grab;
  touch-action: none;
  user-select: none;
}

.held { --turn-time: 0s; cursor: grabbing; }
.rotor { transition: rotate var(--turn-time) ease-out; }
.shadow { fill: var(--ink); }

/* In a short window the wheel gives way, so that the notebook's buttons stay in sight. */
@media (width >= 1020px) {
  .dial { --rest: 440px; width: clamp(180px, 100svh - var(--rest), 100%); }
  :global(main:has(.message)) .dial { --rest: 485px; }
}

@media (width < 1020px) {
  .dial { width: clamp(230px, 100svh - 595px, min(84%, 380px)); }
}
