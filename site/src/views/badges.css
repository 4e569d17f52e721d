.standing {
  display: inline-flex;
  align-items: center;
  gap: 0.35em;
  padding: 0.1em 0.65em 0.1em 0.45em;
  border-radius: 1em;
  background: var(--wash);
  color: var(--tone);
  font: 600 0.75rem / 1.6 var(--font-sans);
  white-space: nowrap;
}

.standing-icon { display: inline-flex; color: var(--tone); }
