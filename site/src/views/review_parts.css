section { display: grid; grid-template-columns: minmax(0, 1fr); gap: 0.75rem; }
h3 { margin: 0; padding-bottom: 0.25rem; border-bottom: 1px solid var(--border); font: 700 1.125rem / 1.3 var(--font-heading); }
.stage { font-size: 0.875rem; }
.assumes { display: flex; flex-wrap: wrap; align-items: baseline; gap: 0 0.6rem; font-size: 0.8125rem; }
