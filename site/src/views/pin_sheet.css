.pin-sheet { width: min(26rem, 100vw); max-width: none; background: var(--card); }

/* The albums stay in plain view, so that he can watch them change. */
.pin-sheet::backdrop { background: #0002; backdrop-filter: none; }

header { display: flex; align-items: center; justify-content: space-between; gap: 1rem; }
h2 { margin: 0; font-size: 1.3rem; }
p { margin: 0; font-size: 0.83rem; }

.choices {
  display: grid;
  gap: 0.6rem;
  padding-top: 1rem;
  border-top: 1px solid var(--border);
  outline: none;
}

.owners { display: grid; grid-template-columns: repeat(3, minmax(0, 1fr)); gap: 0.4rem; }

.choice {
  display: grid;
  gap: 0;
  height: auto;
  padding: 0.35rem 0.2rem;
  color: var(--owner);
  white-space: normal;
  overflow-wrap: anywhere;
}

.choice small { color: var(--muted-foreground); font-size: 0.72rem; font-weight: 400; }

.choice[aria-pressed="true"] {
  border-color: var(--owner);
  background: var(--owner);
  color: var(--card);
}

.choice[aria-pressed="true"] small { color: inherit; }
.pinned { width: 0.9em; height: 0.9em; margin-inline-end: 0.2em; fill: currentColor; }

.outcome {
  display: flex;
  align-items: start;
  justify-content: space-between;
  gap: 0.5rem;
  padding: 0.7rem;
  border-radius: var(--radius);
  background: var(--desk);
}

.outcome + p { margin-top: 0.5rem; }
