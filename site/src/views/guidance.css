p, h2 { margin: 0; }
h2 { font: italic 2.25rem / 1.2 var(--font-heading); }
.hint { font-size: 0.875rem; text-align: center; }

.blank {
  display: grid;
  justify-items: center;
  gap: 1.25rem;
  max-width: 32rem;
  margin-inline: auto;
  padding: 20vh 1.5rem 0;
  text-align: center;
}
