.help { width: min(42rem, 100vw - 1.5rem); }
h2 { outline: none; }
.legend { display: grid; grid-template-columns: auto 1fr; gap: 0.4rem 0.75rem; }
dt, dd { margin: 0; }
