/* All four stages have to fit across a phone. */
.segmented button { flex: 1 1 auto; padding-inline: 0.2rem; }
