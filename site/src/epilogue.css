.epilogue { width: min(38rem, 100vw - 24px); max-width: none; }
.stack { --gap: 12px; }
h2 { font-size: 1.7rem; outline: none; }
h3, p { margin: 0; }
p, li { font: 1.05rem/1.3 var(--font-story); }

.portrait { width: 100%; height: auto; border: var(--outline); background: var(--wash); }
.ground { fill: var(--ground); }

ol { margin: 0; padding: 0; }
li { display: flex; align-items: center; gap: 8px; margin: 0; }
li :global(.cameo) { flex: none; width: 34px; height: 36px; }
