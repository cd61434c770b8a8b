header { display: flex; align-items: center; justify-content: space-between; gap: 1rem; }
p { margin: 0; }

.slips { columns: 24rem; gap: 1rem; }

.slip {
  margin-bottom: 1rem;
  border-top: 4px solid var(--owner);
  font-size: 0.85rem;
  break-inside: avoid;
}

h2 { color: var(--owner); }

ul { margin: 0; padding: 0; list-style: none; font-variant-numeric: tabular-nums; }

li {
  display: flex;
  align-items: baseline;
  gap: 0.5rem;
  margin: 0;
  border-bottom: 1px dotted var(--border);
}

li::before { content: ""; flex: none; width: 0.7em; height: 0.7em; border: 1px solid var(--input); }
li span { flex: 1; }
.total { font-weight: 700; text-align: end; }

@media print {
  .slips { columns: auto; }
}
