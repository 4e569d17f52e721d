.toolbar { display: flex; flex-wrap: wrap; justify-content: end; gap: 0.25rem; margin-inline-start: auto; }
