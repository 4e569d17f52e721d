/* The choices scroll, and what they would do stays in view with the buttons. */
.review { width: min(52rem, 100vw - 1rem); max-width: none; max-height: calc(100dvh - 1rem); padding: 0; overflow: hidden; overflow-wrap: anywhere; }
.review[open] { display: flex; flex-direction: column; gap: 0; }
.choices { position: relative; display: grid; grid-template-columns: minmax(0, 1fr); gap: 1rem; margin: 0; padding: 1rem; overflow-y: auto; }
h2, h3, p, ul { margin: 0; }
h2 { outline: none; }

.forecast {
  flex: none;
  max-height: 24dvh;
  margin: 0;
  padding: 0.5rem 1rem;
  border-top: 1px solid var(--border);
  background: var(--paper);
  outline-offset: -2px;
  overflow-y: auto;
}

ul { padding: 0; }
li { display: flex; flex-wrap: wrap; align-items: center; justify-content: space-between; gap: 0 0.75rem; margin: 0.2rem 0 0; }
.shift { display: flex; align-items: center; gap: 0.4rem; font-size: 0.75rem; }

footer {
  display: flex;
  flex: none;
  flex-wrap: wrap;
  align-items: center;
  justify-content: end;
  gap: 0.5rem;
  margin: 0;
  padding: 0.625rem 1rem;
  border-top: 1px solid var(--border);
}

footer .link { margin-inline-end: auto; }
