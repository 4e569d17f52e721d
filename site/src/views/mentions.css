.mention { display: inline-block; max-width: 100%; vertical-align: bottom; font: 0.9375rem / 1.3 var(--font-heading); }
.label { color: var(--muted-foreground); }
