.lemma-link {
  display: grid;
  grid-template-columns: 1rem minmax(1.5rem, auto) 1fr;
  align-items: baseline;
  gap: 0 0.4rem;
  width: calc(100% + 0.75rem);
  margin-inline: -0.375rem;
  padding: 0.2rem 0.375rem;
  border-radius: 0.375rem;
  text-align: start;
}

.lemma-link:hover { background: var(--wash); }
[role="img"] { display: flex; align-self: start; margin-top: 0.15rem; }
.name { font: 1rem / 1.25 var(--font-heading); }
small { grid-column: 3; color: var(--muted-foreground); font-size: 0.8125rem; }
