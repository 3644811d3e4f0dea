text {
  fill: var(--yellow);
  font-style: italic;
  font-weight: 900;
  paint-order: stroke;
  text-anchor: middle;
}
