section { display: grid; grid-template-columns: minmax(0, 1fr); gap: 0.75rem; }
h3 { margin: 0; padding-bottom: 0.25rem; border-bottom: 1px solid var(--border); font: 700 1.125rem / 1.3 var(--font-heading); }
.sides { display: grid; grid-template-columns: repeat(auto-fit, minmax(min(16rem, 100%), 1fr)); gap: 0.375rem 0.5rem; }
.mention { display: inline-block; max-width: 100%; vertical-align: bottom; font: 0.9375rem / 1.3 var(--font-heading); }
.label { color: var(--muted-foreground); }
.stage { font-size: 0.875rem; }
.assumes { display: flex; flex-wrap: wrap; align-items: baseline; gap: 0 0.6rem; font-size: 0.8125rem; }
.statement { display: block; font-size: 0.9375rem; }
.title { font: 700 1rem / 1.3 var(--font-heading); }
