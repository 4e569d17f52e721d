.alert { flex-direction: column; align-items: start; gap: 0.375rem; }
.alert > :global(p) { margin: 0; }
