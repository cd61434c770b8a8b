.contests {
  display: grid;
  grid-template-columns: repeat(auto-fill, minmax(min(25rem, 100%), 1fr));
  column-gap: 1.75rem;
  margin: 0;
  padding: 0;
  list-style: none;
}

li { margin: 0; padding-block: 0.65rem; border-top: 1px solid var(--border); }
