.duplicate { width: min(42rem, 100vw - 1.5rem); max-width: none; overflow-wrap: anywhere; }
h2 { outline: none; }
.caption { display: flex; flex-wrap: wrap; align-items: center; justify-content: space-between; gap: 0 0.5rem; font-size: 0.8125rem; }

/* Its height doesn't follow the matches, so that the field stays still as it's typed in. */
.finder { display: grid; grid-template: auto auto minmax(0, 1fr) / minmax(0, 1fr); gap: 0.375rem; height: clamp(9rem, 40dvh, 20rem); }
.finder :global([role="listbox"]) { overflow-y: auto; }

.alert { display: block; }
.alert p, ul { margin: 0; }
footer .link { margin-inline-end: auto; }
