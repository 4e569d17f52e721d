.banner {
  display: flex;
  flex: none;
  flex-wrap: wrap;
  align-items: center;
  justify-content: start;
  gap: 0.5rem 1rem;
  padding: 0.625rem 1rem;
  border: 1px solid var(--edge);
  border-radius: 0.75rem;
  background: var(--card);
  text-align: start;
  overflow-wrap: anywhere;
  transition: background 0.6s, box-shadow 0.6s;
}

.banner[data-standing="established"] { background: var(--wash); box-shadow: 0 0 0 2px var(--tone); }
.heading { display: grid; max-width: 100%; }
strong { font: 700 1.35rem / 1.2 var(--font-heading); }
.tally { font: italic 1.15rem var(--font-heading); }

/* The route is drawn as a bridge, on which a gap is dashed and a settled step is filled in. */
.bridge { display: flex; flex: 1 1 12rem; flex-wrap: wrap; justify-content: end; gap: 3px; }

.plank {
  flex: 1 0 auto;
  max-width: 3.5rem;
  padding: 0.2rem;
  border: 1px dashed;
  border-radius: 3px;
  font-size: 0.6875rem;
  font-weight: 700;
  text-align: center;
  transition: background 0.4s;
}

.plank[data-stage="conjectured"] { color: var(--hopeful); }
.plank[data-stage="sketched"] { color: var(--sketched); }
.plank[data-stage="written"] { color: var(--written); }
.plank[data-stage="checked"] { border: 1px solid var(--established); color: var(--established); }
.plank.settled { background: var(--established); color: var(--card); }
