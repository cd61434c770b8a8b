section { outline: none; }
h3 { margin: 0; font-size: 1rem; }
h3 small { margin-inline-start: 0.3rem; font: 0.75rem var(--font-sans); }

.payments { display: grid; gap: 0.3rem; margin: 0; padding: 0; list-style: none; }
.payments li { margin: 0; }
.payments label { display: flex; align-items: center; gap: 0.5rem; font: inherit; }
.payments input { flex: none; }
.payments label > span { flex: 1; }
.payments b { font-variant-numeric: tabular-nums; }

.balance {
  padding-block: 0.35rem;
  border-top: 1px solid var(--input);
  border-bottom: 3px double var(--input);
  text-align: center;
}

.limit { display: grid; grid-template-columns: 1fr 6rem; align-items: center; gap: 0.3rem; }
.limit label { font-weight: 600; }
.limit input { min-width: 0; }
.limit small { grid-column: 1 / -1; line-height: 1.35; }

@media (pointer: coarse) {
  .payments label { min-height: 2.25rem; }
}
