.picture { display: block; width: 100%; height: auto; }
.ground { fill: var(--ground); }
.backdrop, .memory { animation: appear 0.5s; }
