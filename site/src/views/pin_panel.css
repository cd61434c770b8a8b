section { outline: none; }
.pins { display: grid; gap: 0.6rem; margin: 0; padding: 0; list-style: none; }

.pins li {
  display: grid;
  gap: 0.3rem;
  margin: 0;
  padding-top: 0.6rem;
  border-top: 1px solid var(--border);
}

header { display: flex; align-items: start; justify-content: space-between; gap: 0.5rem; }
h3 { margin: 0; font-size: 1rem; line-height: 1.2; overflow-wrap: anywhere; }
.replaced h3 { text-decoration: line-through; }
button { flex: none; }

.tally, .effect { font-size: 0.8rem; line-height: 1.35; }
.effect { display: grid; gap: 0.2rem; }
.effect p { margin: 0; }
