.editor {
  --code-min-height: min(20rem, 38vh);
  --code-max-height: min(20rem, 38vh);
  width: min(50rem, 100vw - 1rem);
  max-width: none;
  margin-top: 4vh;
}

header { display: flex; align-items: start; justify-content: space-between; gap: 1rem; }
header .small { flex: none; }
h2, p { margin: 0; }

.list-field { display: grid; grid-template-columns: minmax(0, 1fr); gap: 0.6rem; }
.problems { max-height: 7rem; margin: 0; padding: 0; overflow: auto; list-style: none; }
.refusals li { display: flex; align-items: start; justify-content: space-between; gap: 0.5rem; }
.refusals button { flex: none; }
footer { flex-wrap: wrap; align-items: center; }
.tally { margin-inline-end: auto; }
