.sides { display: grid; grid-template-columns: repeat(auto-fit, minmax(min(16rem, 100%), 1fr)); gap: 0.375rem 0.5rem; }
.side { display: grid; grid-template-columns: minmax(0, 1fr); align-content: start; padding: 0.5rem 0.75rem; border-radius: 0.5rem; background: var(--well); }
.statement { display: block; font-size: 0.9375rem; }
.title { font: 700 1rem / 1.3 var(--font-heading); }
