.app { display: grid; grid-template: auto minmax(0, 1fr) / minmax(0, 1fr); height: 100dvh; }

.masthead {
  display: flex;
  flex-wrap: wrap;
  align-items: center;
  gap: 0.25rem 1.5rem;
  min-height: 3.25rem;
  padding: 0.375rem 1rem;
  border-bottom: 1px solid var(--border);
}

h1 { display: flex; align-items: center; gap: 0.5rem; margin: 0; font-size: 1.2rem; }
.tombstone { width: 0.65em; height: 0.85em; background: var(--established); }

.workspace {
  display: flex;
  flex-direction: column;
  gap: 0.75rem;
  height: 100%;
  padding: 0.75rem 1rem 1rem;
  overflow-y: auto;
  container-type: size;
}

.sidebar { height: 100%; background: var(--card); outline: none; }
.display { display: flex; flex: 1 0 auto; flex-direction: column; margin: 0; padding: 0; }
.drawer { width: min(25rem, 100vw); max-width: none; padding: 0; }
