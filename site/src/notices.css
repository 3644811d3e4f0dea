.message {
  display: grid;
  grid-template-columns: minmax(0, 1fr) auto;
  align-items: center;
  gap: 10px;
  margin-top: 8px;
  padding: 2px 6px 4px 12px;
  border: 2px solid var(--ink);
  border-radius: 4px;
  background: var(--yellow);
  font-weight: 700;
  line-height: 1.2;
}

label { display: flex; flex-wrap: wrap; align-items: center; gap: 4px 10px; font: inherit; }
input { flex: 1 1 14rem; width: auto; min-width: 0; min-height: 0; padding-block: 2px; font-weight: 400; }
