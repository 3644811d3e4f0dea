/* It hangs below the header, where it covers no door and no button. */
.notices { --toasts-inset: 76px 36px auto auto; }

.notices :global([data-kind]) {
  border: var(--outline);
  box-shadow: 4px 4px 0 var(--ink);
  color: var(--ink);
  font-weight: 700;
}

@media (width < 1020px) {
  .notices { --toasts-inset: 122px 16px auto auto; }
}
