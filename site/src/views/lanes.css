/* Only the cards scroll up and down, each lane's by themselves, so the names stay where they are. */
.frame { flex: 1 0 min(32rem, 100cqh); container-type: size; }

/* The four stages get a column each. Refuted and Given, which no argument earns, share the last. */
.lanes {
  --across: 5;
  display: grid;
  grid-template: repeat(2, minmax(0, 1fr)) / repeat(5, calc((100% + 0.5rem) / var(--across) - 0.5rem));
  gap: 0.5rem;
  min-height: 4.5rem;
  overflow: auto hidden;
  scroll-snap-type: x mandatory;
}

/* Only whole lanes show, since a part of one has no room for its name. An arrow says that there are more. */
@container (width < 47rem) {
  .lanes { --across: 4; }
  .lane:nth-child(-n + 4) .count::after { content: " →" / ""; }
}

@container (width < 37.5rem) { .lanes { --across: 3; } }
@container (width < 28rem) { .lanes { --across: 2; } }
@container (width < 17rem) { .lanes { --across: 1; } }

/* A card that's held at the edge scrolls a little at a time, which snapping would undo. */
.lanes.holding { scroll-snap-type: none; }

.lane {
  --name-height: 3.25rem;
  display: grid;
  grid-template: minmax(0, 1fr) / minmax(0, 1fr);
  grid-row: span 2;
  border-radius: 0.75rem;
  background: var(--well);
  overflow: clip;
  scroll-snap-align: start;
}

.lane:nth-child(n + 5) { grid-row: auto; }
.lane[data-lane="Refuted"] { background: color-mix(in srgb, var(--refuted) 7%, var(--well)); }

/* A card goes to the nearest list, so each list has its own name within its top border. */
.lane > header, .cards { grid-area: 1 / 1; }
.lane > header { height: var(--name-height); padding: 0.625rem 0.75rem 0; }
.lane > header, h2, .name { background: inherit; white-space: nowrap; }
.name { position: sticky; left: 0.25rem; }
.lane > header p, .count { color: var(--muted-foreground); font-size: 0.75rem; font-weight: 400; }
h2 { display: flex; justify-content: space-between; font: 600 0.875rem / 1.4 var(--font-sans); }
p, h2, h3 { margin: 0; }

.cards {
  display: flex;
  flex-direction: column;
  gap: 0.375rem;
  margin: 0;
  padding: 0.125rem 0.375rem 0.375rem;
  border-top: var(--name-height) solid transparent;
  list-style: none;
  overflow: hidden auto;
  scroll-padding-block: 0.125rem 0.375rem;
  scrollbar-width: thin;
}

@container (height < 24rem) {
  .lane { --name-height: 2rem; }
  .lane > header p { display: none; }
}

.lemma {
  position: relative;
  flex: 1;
  min-width: 0;
  display: grid;
  grid-template-columns: minmax(0, 1fr);
  justify-items: start;
  gap: 0.3rem;
  padding: 0.5rem 0.625rem 0.625rem;
  border: 1px solid var(--edge);
  border-radius: 0.5rem;
  background: var(--card);
  box-shadow: 0 1px 2px #0000000d;
  overflow-wrap: anywhere;
}

.lemma[data-standing="hopeful"] { border-style: dashed; border-color: var(--tone); }
.lemma[data-standing="established"] { border-color: var(--tone); }
.lemma[data-standing="unproved"] { background: var(--hatching); }
.caption, .reason { color: var(--muted-foreground); font-size: 0.75rem; line-height: 1.3; }
.caption { display: flex; gap: 0.5em; }
.destination { color: var(--foreground); }
h3 { font: 700 1rem / 1.2 var(--font-heading); }
.statement { font-size: 0.875rem; }
.selected { box-shadow: 0 0 0 2px var(--foreground); }

/* A card that falls is knocked askew. */
.lemma:has(:global(.falls)) { rotate: -2deg; box-shadow: 0 0 0 2px var(--refuted); }

@media (prefers-reduced-motion: no-preference) {
  .lemma { transition: rotate 0.45s cubic-bezier(0.3, 2.4, 0.5, 0.7), box-shadow 0.2s; }
}
