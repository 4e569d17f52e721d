.toolbar { display: flex; gap: 0.25rem; margin-inline-start: auto; }
