@import "stet/look";

@palette { color: #2f5d8a; gray: warm; buttons: ink }

:root {
  --font-heading: "STIX Two Text", Charter, "Iowan Old Style", Cambria, "Liberation Serif", serif;
  --paper: light-dark(#faf7f1, #171614);
  --well: light-dark(#f0ebe0, #100f0e);
  --refuted: light-dark(#b3261e, #ff9088);
  --unproved: light-dark(#66615a, #b3ada3);
  --hopeful: light-dark(#955a00, #f0b955);
  --sketched: light-dark(#7a45b5, #c8a4f5);
  --written: light-dark(#1f62ad, #88bcf7);
  --established: light-dark(#1b7140, #72d39a);
  --given: light-dark(#2f6670, #8fc9d2);
}

body { background: var(--paper); }

/* Anything that has a standing takes its colors from these. */
[data-standing] {
  --wash: color-mix(in srgb, var(--tone) 12%, var(--card));
  --edge: color-mix(in srgb, var(--tone) 40%, var(--card));
  --hatching: repeating-linear-gradient(135deg, var(--card) 0 6px, var(--paper) 6px 12px);
}

[data-standing="refuted"] { --tone: var(--refuted); }
[data-standing="unproved"] { --tone: var(--unproved); }
[data-standing="hopeful"] { --tone: var(--hopeful); }
[data-standing="sketched"] { --tone: var(--sketched); }
[data-standing="written"] { --tone: var(--written); }
[data-standing="established"] { --tone: var(--established); }
[data-standing="given"] { --tone: var(--given); }

.label { color: var(--tone); font: 700 0.75rem / 1.3 var(--font-sans); white-space: nowrap; }

/* A formula that's too wide to wrap scrolls. The padding keeps its scripts from being clipped. */
.statement, :where(:has(> .formula)) {
  max-width: 100%;
  padding-block: 0.15em;
  overflow: auto hidden;
  scrollbar-width: thin;
}

.statement { font-family: var(--font-heading); line-height: 1.4; white-space: pre-line; }

.formula { display: inline-block; }

/* Few fonts can stretch a bar, so an overline is a border. */
.overlined { padding-top: 0.12em; border-top: 1px solid; }

/* A wide accent lies in the padding above what it was given, and is as wide as that. */
.wide-accent { position: relative; padding-top: 0.36em; }
.wide-accent > mtext:last-child { position: absolute; inset: 0.04em 0 auto; width: 100%; height: 0.22em; font-size: inherit; }
.wide-accent svg { display: block; width: 100%; height: 100%; overflow: visible; }
.wide-accent path { fill: none; stroke: currentColor; stroke-width: 0.06em; vector-effect: non-scaling-stroke; }

math {
  margin-block: 0.1em;
  font-family: "STIX Two Math", "Latin Modern Math", "Cambria Math", "DejaVu Math TeX Gyre", math;
  font-size-adjust: 0.45;
  font-weight: 400;
}

.eyebrow {
  color: var(--muted-foreground);
  font: 600 0.6875rem / 1.5 var(--font-sans);
  letter-spacing: 0.07em;
  text-transform: uppercase;
}

.preview { margin: 0; padding: 0.5rem 0.75rem; border-radius: 0.5rem; background: var(--well); font-size: 1.0625rem; }
dialog:has(> form) { width: min(36rem, 100vw - 1.5rem); }

/* A card draws its own box, so its row draws none, and the handle goes in the card's corner. */
.lane .sortable-row { padding: 0; border: 0; border-radius: 0.5rem; background: none; }
:where(.lane .sortable-row) { contain: layout; }
.lane .sortable-handle { position: absolute; z-index: 1; inset: 0 0 auto auto; opacity: 0.6; }
