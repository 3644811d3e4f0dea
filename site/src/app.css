main {
  max-width: 1440px;
  margin: 0 auto;
  padding: 10px clamp(10px, 2vw, 28px) 32px;
  background: none;
  color: var(--ink);
}
