.medal { display: inline-flex; }
.medal :global(svg) { fill: #f2587a; }
.perfect :global(svg) { fill: var(--yellow); }
