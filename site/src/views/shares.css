.shares { display: flex; flex-wrap: wrap; gap: 0.75rem; }

.share {
  flex: 1 1 10rem;
  padding: 0.6rem 0.8rem 0.7rem;
  border: 1px solid var(--border);
  border-top: 4px solid var(--owner);
  border-radius: var(--radius);
  background: var(--card);
  font-size: 0.8rem;
}

.share.owner-none { background: none; }

header {
  display: flex;
  flex-wrap: wrap;
  align-items: baseline;
  justify-content: space-between;
  column-gap: 0.5rem;
}

h2 { margin: 0; color: var(--owner); font-size: 1.15rem; overflow-wrap: anywhere; }
p { margin: 0; }
.handed-out { margin-top: 0.25rem; padding-top: 0.25rem; border-top: 1px dotted var(--border); }
.cash { font-weight: 600; }
.headline b { font: 700 1.6rem/1.3 var(--font-heading); }

dl { display: grid; grid-template-columns: 1fr auto; gap: 0 0.25rem; margin: 0; }
dt { color: var(--muted-foreground); font: inherit; }
dd { margin: 0; text-align: end; font-variant-numeric: tabular-nums; }

/* On a phone the cards are one row, which scrolls sideways. */
@media screen and (width < 40rem) {
  .shares { flex-wrap: nowrap; gap: 0.5rem; overflow-x: auto; }
  .share { flex: 1 0 auto; max-width: 15rem; min-width: 9.5rem; padding: 0.3rem 0.6rem 0.4rem; }
  .share.owner-none { flex-basis: 10rem; }
  .headline b { font-size: 1.15rem; }
}
