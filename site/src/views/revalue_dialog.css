p { margin: 0; }

/* A large figure gets a row of its own, so that none of it is cut off. */
.stats { display: flex; flex-wrap: wrap; gap: 0.5rem 1.5rem; margin: 0; }
.stats > div { flex: 1 1 0; min-width: max-content; }
.stats dd { font-size: 1.4rem; }
