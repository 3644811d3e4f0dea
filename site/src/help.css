.help { width: min(42rem, 100vw - 24px); max-width: none; }
.stack { --gap: 12px; }
h2 { font-size: 1.5rem; }
p, ol { margin: 0; font: 1.02rem/1.3 var(--font-story); }
ol { display: grid; gap: 6px; padding-left: 1.3rem; }

ul {
  display: grid;
  grid-template-columns: repeat(auto-fit, minmax(8rem, 1fr));
  gap: 8px;
  margin: 0;
  padding: 0;
}

ul li {
  display: flex;
  flex-direction: column;
  align-items: center;
  margin: 0;
  padding: 6px;
  border: 2px solid var(--ink);
  background: var(--wash);
  font-size: 0.82rem;
  line-height: 1.25;
  text-align: center;
}

svg { width: 64px; height: 70px; }
