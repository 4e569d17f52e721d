.choices { display: grid; gap: 0.5rem; }

.choice {
  display: grid;
  justify-content: start;
  gap: 0;
  height: auto;
  padding: 0.6rem 0.8rem;
  text-align: start;
  white-space: normal;
}

strong { font: 700 1.0625rem / 1.3 var(--font-heading); }
