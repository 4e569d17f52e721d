p { margin: 0; font-size: 0.875rem; }

.addition {
  display: grid;
  grid-template-columns: minmax(0, 1fr);
  gap: 0.15rem;
  padding: 0.5rem 0.75rem;
  border: 1px dashed var(--border);
  border-radius: 0.5rem;
  font-weight: 400;
  cursor: pointer;
}

.addition:has(:checked) { border: 1px solid var(--foreground); background: var(--paper); }
.addition:has(:disabled) { cursor: default; }
.summary { display: flex; align-items: center; gap: 0.4rem; font-size: 0.8125rem; font-weight: 600; }
.title { font: 700 1rem / 1.3 var(--font-heading); }
.mark { font-size: 0.875rem; }
.owner { display: flex; align-items: baseline; gap: 0.6rem; font-size: 0.8125rem; }
