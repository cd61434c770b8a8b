.controls { display: flex; flex-wrap: wrap; align-items: center; gap: 0.4rem; }

button { border: 1px solid #f7f1e140; background: #ffffff12; color: inherit; }
button:hover:enabled { background: #ffffff2b; }
button:disabled { opacity: 0.4; }
button:focus-visible { outline-color: var(--gilt); }

button.gilt, button.gilt:hover:enabled {
  background: var(--gilt);
  color: var(--binding);
  font-weight: 600;
}

/* This floats, so that the page doesn't jump each time that it appears. */
[role="status"] { position: fixed; }

[role="status"]:not(:empty) {
  inset: 1rem auto auto 50%;
  z-index: 5;
  padding: 0.3rem 1rem;
  border-radius: 1rem;
  background: var(--gilt);
  color: var(--binding);
  translate: -50%;
}

@media (width < 40rem) {
  button:not(.icon) { flex: auto; }
}
