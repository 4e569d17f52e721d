.intro { display: flex; flex-wrap: wrap; align-items: center; justify-content: space-between; gap: 0.5rem; }
p { margin: 0; font-size: 0.875rem; }
fieldset { min-width: 0; margin: 0; padding: 0; border: 0; }
legend { max-width: 100%; margin-bottom: 0.25rem; padding: 0; }
legend strong { display: block; font: 700 1rem / 1.3 var(--font-heading); }

.side {
  display: grid;
  grid-template-columns: minmax(0, 1fr);
  align-content: start;
  gap: 0.15rem;
  padding: 0.5rem 0.75rem;
  border: 1px solid var(--border);
  border-radius: 0.5rem;
  font-weight: 400;
  cursor: pointer;
}

.side:has(:checked) { border-color: var(--foreground); background: var(--paper); }
.side:has(:disabled) { border-style: dashed; cursor: default; }
.whose { display: flex; align-items: center; gap: 0.4rem; font-size: 0.8125rem; font-weight: 600; }
