p { margin: 0; font: 1.02rem/1.25 var(--font-story); }

.notebook {
  display: flex;
  flex-direction: column;
  gap: 6px;
  min-height: 100%;
  padding: 10px 14px 14px;
  border: var(--outline);
  border-radius: 4px;
  background: var(--page-white);
}

header { display: flex; flex-wrap: wrap; align-items: baseline; justify-content: space-between; }
small { color: inherit; font-size: 0.8rem; }
.advice { flex: 1; min-height: 3lh; }
.actions { display: flex; flex-wrap: wrap; gap: 8px; margin-top: 4px; }
.actions .primary { flex: 1; }
