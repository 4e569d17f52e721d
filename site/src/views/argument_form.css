/* All four stages have to fit across a phone. */
.segmented button { flex: 1 1 auto; padding-inline: 0.2rem; }

.subject { min-width: 0; padding: 0.5rem 0.75rem; border-radius: 0.5rem; background: var(--well); overflow-wrap: anywhere; }
.subject h3 { margin: 0; font: 700 1.125rem / 1.3 var(--font-heading); }
.subject p { margin: 0; font-size: 1.0625rem; }
