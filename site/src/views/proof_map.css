/* The switch shares the key's line, so it takes no room from the map. Tab reaches it before the boxes. */
.proof-map { display: grid; flex: 1 0 auto; grid-template: "map map" minmax(20rem, 1fr) "switch key" auto / auto minmax(0, 1fr); gap: 0.5rem 1rem; }
.route-only { display: flex; grid-area: switch; align-items: center; align-self: start; gap: 0.5rem; font-size: 0.8125rem; }

.map {
  grid-area: map;
  contain: size;
  border: 1px solid var(--border);
  border-radius: 0.75rem;
  background: radial-gradient(var(--border) 1px, transparent 0) 0 0 / 20px 20px, var(--card);
  overflow: hidden;
}

.route-only:has(:checked) + .map svg { margin-inline: auto; }
.map :global(.zoomable-frame) { background: none; }

/* A box is measured as it gets the focus, so the map mustn't be gliding. */
.map:has(.node:focus-visible) :global(.zoomable-picture) { transition: none; }

.key { grid-area: key; margin: 0; font-size: 0.8125rem; text-align: end; }

.knot { fill: none; stroke: var(--tone); stroke-width: 1.25; }
.knot circle { fill: var(--card); stroke-width: 2; }
.knot.bold { stroke-width: 3.25; }
.knot.bold circle { fill: var(--tone); }
.knot[data-standing="unproved"] .wire { stroke-dasharray: 4 4; }

.node {
  display: grid;
  grid-template-columns: minmax(0, 1fr);
  align-content: center;
  gap: 1px;
  width: 100%;
  height: 100%;
  padding: 0 9px;
  border: 1px solid var(--tone);
  border-radius: 8px;
  background: var(--wash);
  outline-offset: -3px;
  text-align: start;
}

.node[data-standing="hopeful"] { border-style: dashed; }
.node[data-standing="unproved"] { background: var(--hatching); }
.node.selected { border: 2px solid var(--foreground); }
.node .label { display: flex; align-items: center; gap: 4px; font-size: 12px; }
.words { font-weight: 400; }
.words:not(:last-child) { display: none; }
.node :global(.fate) { position: static; margin-inline-start: auto; }

.name {
  display: -webkit-box;
  overflow: hidden;
  font: 700 15px / 17px var(--font-heading);
  -webkit-box-orient: vertical;
  -webkit-line-clamp: 2;
}
