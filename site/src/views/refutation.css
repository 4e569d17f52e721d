.fallen, .falls { --fate: var(--refuted); }
.survivors, .survives { --fate: var(--established); }
h3.eyebrow { margin: 0 0 0.3rem; color: var(--fate); }
p { margin: 0.2rem 0 0; font-size: 0.8125rem; font-style: italic; }

.fate {
  position: absolute;
  inset: auto 0.5rem -0.3rem auto;
  padding: 0 0.45em;
  border-radius: 3px;
  background: var(--fate);
  color: var(--card);
  font: 700 0.6875rem / 1.5 var(--font-sans);
  letter-spacing: 0.06em;
  text-transform: uppercase;
}
