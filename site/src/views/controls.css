.controls { display: flex; flex-wrap: wrap; align-items: center; gap: 0.4rem; }

/* This floats, so that the page doesn't jump each time that it appears. */
[role="status"] { position: fixed; }

[role="status"]:not(:empty) {
  inset: 1rem auto auto 50%;
  z-index: 5;
  padding: 0.3rem 1rem;
  border-radius: 1rem;
  background: var(--gilt);
  color: var(--binding);
  translate: -50%;
}

@media (width < 40rem) {
  .controls { flex: auto; }
}
