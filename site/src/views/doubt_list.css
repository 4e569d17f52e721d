p { margin: 0; font-size: 0.875rem; }
.doubt { display: grid; grid-template-columns: minmax(0, 1fr); gap: 0.25rem; border-radius: 0.5rem; }
.whose { font-size: 0.8125rem; font-weight: 600; }
.options { display: flex; flex-wrap: wrap; align-items: center; gap: 0 1rem; font-size: 0.875rem; }
label { display: flex; align-items: center; gap: 0.4rem; min-height: 2rem; cursor: pointer; }
.stakes { font-size: 0.875rem; }
.stakes :global(ul) { margin: 0; }
.options > .muted { flex-basis: 100%; }
