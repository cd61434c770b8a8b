header { display: flex; align-items: center; justify-content: space-between; gap: 1rem; }
p { margin: 0; }

.slips { columns: 24rem; gap: 1rem; }

.slip {
  margin-bottom: 1rem;
  border-top: 4px solid var(--owner);
  font-size: 0.85rem;
  break-inside: avoid;
  outline: none;
}

h2 { color: var(--owner); }
h3 { margin: 0; font-size: 1rem; }
.slip header { margin-bottom: 0.3rem; }

ul { margin: 0; padding: 0; list-style: none; font-variant-numeric: tabular-nums; }

li { margin: 0; border-bottom: 1px dotted var(--border); }
label, .leftovers li { display: flex; align-items: center; gap: 0.5rem; font: inherit; }
input { flex: none; print-color-adjust: exact; }
li span { flex: 1; }
.total { font-weight: 700; text-align: end; }

@media screen and (pointer: coarse) {
  label { min-height: 2.25rem; }
}

@media print {
  .slips { columns: auto; }
  .leftovers li::before { content: ""; width: 0.7em; height: 0.7em; border: 1px solid var(--input); }
}
