.arguments, .argument { display: grid; grid-template-columns: minmax(0, 1fr); gap: 0.5rem; }

.argument {
  gap: 0.25rem;
  padding: 0.5rem 0.75rem 0;
  border: 1px solid var(--edge);
  border-radius: 0.5rem;
  overflow: hidden;
}

.argument[data-standing="unproved"] { background: var(--hatching); }
header { display: flex; align-items: center; gap: 0.25rem; margin-inline-end: -0.5rem; }
select { width: auto; height: 1.75rem; min-height: 0; padding-block: 0; font-size: 0.8125rem; }
h3, h4, p { margin: 0; }
h4 { flex: 1; font: 700 1rem / 1.2 var(--font-heading); }
.statement { font-size: 0.9375rem; }

footer {
  display: flex;
  justify-content: space-between;
  gap: 0.5rem;
  margin: 0.2rem -0.75rem 0;
  padding: 0.3rem 0.75rem;
  background: var(--wash);
  color: var(--tone);
  font-size: 0.75rem;
  font-weight: 600;
}

.best { color: var(--foreground); white-space: nowrap; }
