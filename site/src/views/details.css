.details, header { display: grid; grid-template-columns: minmax(0, 1fr); }

.details {
  grid-auto-rows: max-content;
  gap: 1.1rem;
  height: 100%;
  padding: 0.75rem 1.1rem 2rem;
  overflow-y: auto;
  overflow-wrap: anywhere;
}
header { gap: 0.3rem; }
.top { display: flex; align-items: center; gap: 0.125rem; min-height: 2rem; }
.top .eyebrow { flex: 1; margin-inline-start: 0.4rem; }
h2 { margin: 0; font: 700 1.5rem / 1.15 var(--font-heading); }
h3 { margin: 0 0 0.3rem; }
p { margin: 0; }
.statement { font-size: 1.0625rem; }
.statement.muted { font-size: 0.9375rem; }

.verdict { padding: 0.4rem 0.3rem 0.55rem; border-radius: 0.5rem; background: var(--wash); }
.verdict p { padding-inline: 0.4rem; font-size: 0.8125rem; }
