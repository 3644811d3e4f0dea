.dial {
  --turn-time: 0.35s;
  display: block;
  width: 100%;
  height: auto;
  cursor: grab;
  touch-action: none;
  user-select: none;
}

.held { --turn-time: 0s; cursor: grabbing; }
.rotor { transition: rotate var(--turn-time) ease-out; }
.shadow { fill: var(--ink); }

@media (width < 1020px) {
  .dial { align-self: center; width: min(84%, 380px); }
}
