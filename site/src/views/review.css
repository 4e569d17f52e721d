/* The choices scroll, and what they would do stays in view with the buttons. */
.review { width: min(68rem, 100vw - 1rem); max-width: none; max-height: calc(100dvh - 1rem); padding: 0; overflow: hidden; overflow-wrap: anywhere; }
.review[open] { display: grid; grid-template: minmax(0, 1fr) / minmax(0, 1fr); gap: 0; }
.review:not(:has(.forecast)) { width: min(30rem, 100vw - 1rem); }

/* Its size doesn't follow the choices, so that nothing moves under the pointer or hides the focus. */
.review:has(.forecast) { height: min(56rem, 100dvh - 1rem); }

.choices { position: relative; display: grid; grid-template-columns: minmax(0, 1fr); align-content: start; gap: 1rem; margin: 0; padding: 1rem; overflow-y: auto; scroll-padding-block: 1rem 4rem; }
.choices :global(input) { flex: none; }
.skip { position: absolute; inset: 1rem 1rem auto auto; background: var(--card); }
.skip:not(:focus) { opacity: 0; pointer-events: none; }
h2, h3, p, ul { margin: 0; }
h2 { outline: none; }

.forecast {
  height: 20dvh;
  margin: 0;
  padding: 0.5rem 1rem;
  border-top: 1px solid var(--border);
  background: var(--paper);
  outline-offset: -2px;
  overflow-y: auto;
}

ul { padding: 0; }
li { display: flex; flex-wrap: wrap; align-items: center; justify-content: space-between; gap: 0 0.75rem; margin: 0.2rem 0 0; }
.shift { display: flex; align-items: center; gap: 0.4rem; font-size: 0.75rem; }

footer {
  anchor-name: --review-buttons;
  display: flex;
  grid-column: 1 / -1;
  flex-wrap: wrap;
  align-items: center;
  justify-content: end;
  gap: 0.5rem;
  margin: 0;
  padding: 0.625rem 1rem;
  border-top: 1px solid var(--border);
}

footer .link { margin-inline-end: auto; }

/* The messages move into the dialog that's in front. Here they rise from above the buttons. */
.review :global(.toasts) { --toasts-inset: auto 1rem calc(anchor(--review-buttons top, 7rem) + 0.5rem) auto; }

@media (width >= 44rem) {
  .review[open]:has(.forecast) { grid-template-columns: minmax(0, 1fr) 19rem; }
  .forecast { height: auto; padding-block: 1rem; border-top: 0; border-inline-start: 1px solid var(--border); }
  li { display: grid; justify-content: start; margin-top: 0.5rem; }
}
