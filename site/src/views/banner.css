.banner {
  display: flex;
  flex: none;
  flex-wrap: wrap;
  align-items: center;
  justify-content: start;
  gap: 0.5rem 1rem;
  padding: 0.625rem 1rem;
  border: 1px solid var(--edge);
  border-radius: 0.75rem;
  background: var(--card);
  text-align: start;
  overflow-wrap: anywhere;
  transition: background 0.6s, box-shadow 0.6s;
}

.banner[data-standing="established"] { background: var(--wash); box-shadow: 0 0 0 2px var(--tone); }
.heading { display: grid; max-width: 100%; }
strong { font: 700 1.35rem / 1.2 var(--font-heading); }
.tally { font: italic 1.15rem var(--font-heading); }

/* The route is drawn as a bridge, on which a gap is dashed and only what's proved is filled in. */
.bridge { display: flex; flex: 1 1 12rem; flex-wrap: wrap; justify-content: end; gap: 3px; }

[data-kind] {
  display: inline-flex;
  align-items: center;
  justify-content: center;
  gap: 0.2em;
  border: 1px dashed;
  border-radius: 3px;
  font-size: 0.6875rem;
  font-weight: 700;
  white-space: nowrap;
  transition: background 0.4s;
}

[data-kind="conjectured"] { color: var(--hopeful); }
[data-kind="sketched"] { color: var(--sketched); }
[data-kind="written"] { color: var(--written); }
[data-kind="checked"] { border-style: solid; color: var(--established); }
[data-kind="established"] { border: 1px solid var(--established); background: var(--established); color: var(--card); }
[data-kind="given"] { border-style: solid; border-radius: 1em; color: var(--given); }

.plank { flex: 1 0 auto; min-width: max-content; max-width: 3.5rem; padding: 0.2rem; }
.sample { min-width: 1.25rem; padding-inline: 0.3rem; line-height: 1.3; }

.route-legend {
  display: flex;
  flex-wrap: wrap;
  gap: 0.2rem 0.75rem;
  margin: -0.375rem 0 0;
  padding: 0 0.25rem;
  color: var(--muted-foreground);
  font-size: 0.75rem;
}

li { display: flex; align-items: center; gap: 0.3rem; margin: 0; }
