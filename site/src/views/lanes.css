/* The four stages get a column each. Refuted and Given, which no argument earns, share the last. */
.lanes {
  display: grid;
  grid-template: auto 1fr / repeat(5, minmax(9.625rem, 1fr));
  gap: 0.5rem;
  flex: 1 0 auto;
  overflow-x: auto;
}

.lane {
  display: flex;
  flex-direction: column;
  grid-row: span 2;
  padding: 0.375rem;
  border-radius: 0.75rem;
  background: var(--well);
}

.lane:nth-child(n + 5) { grid-row: auto; }
.lane[data-lane="Refuted"] { background: color-mix(in srgb, var(--refuted) 7%, var(--well)); }
.lane > header { padding: 0.25rem 0.375rem 0.5rem; }
.lane > header p, .count { color: var(--muted-foreground); font-size: 0.75rem; font-weight: 400; }
h2 { display: flex; justify-content: space-between; font: 600 0.875rem / 1.4 var(--font-sans); }
p, h2, h3 { margin: 0; }

.cards {
  display: flex;
  flex: 1;
  flex-direction: column;
  gap: 0.375rem;
  min-height: 4rem;
  margin: 0;
  padding: 0;
  list-style: none;
}

.lemma {
  position: relative;
  flex: 1;
  min-width: 0;
  display: grid;
  grid-template-columns: minmax(0, 1fr);
  justify-items: start;
  gap: 0.3rem;
  padding: 0.5rem 0.625rem 0.625rem;
  border: 1px solid var(--edge);
  border-radius: 0.5rem;
  background: var(--card);
  box-shadow: 0 1px 2px #0000000d;
  overflow-wrap: anywhere;
}

.lemma[data-standing="hopeful"] { border-style: dashed; border-color: var(--tone); }
.lemma[data-standing="established"] { border-color: var(--tone); }
.lemma[data-standing="unproved"] { background: var(--hatching); }
.caption, .reason { color: var(--muted-foreground); font-size: 0.75rem; line-height: 1.3; }
.caption { display: flex; gap: 0.5em; }
h3 { font: 700 1rem / 1.2 var(--font-heading); }
.statement { font-size: 0.875rem; }
.selected { box-shadow: 0 0 0 2px var(--foreground); }

/* A card that falls is knocked askew. */
.lemma:has(:global(.falls)) { rotate: -2deg; box-shadow: 0 0 0 2px var(--refuted); }

@media (prefers-reduced-motion: no-preference) {
  .lemma { transition: rotate 0.45s cubic-bezier(0.3, 2.4, 0.5, 0.7), box-shadow 0.2s; }
}
