.payments { display: grid; gap: 0.3rem; margin: 0; padding: 0; list-style: none; }
.payments:empty { display: none; }
.payments li { display: flex; justify-content: space-between; gap: 0.5rem; margin: 0; }
.payments b { font-variant-numeric: tabular-nums; }

.balance {
  padding-block: 0.35rem;
  border-top: 1px solid var(--input);
  border-bottom: 3px double var(--input);
  text-align: center;
}

.limit { display: grid; grid-template-columns: 1fr 6rem; align-items: center; gap: 0.3rem; }
.limit label { font-weight: 600; }
.limit input { min-width: 0; }
.limit small { grid-column: 1 / -1; line-height: 1.35; }
