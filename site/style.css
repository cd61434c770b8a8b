@import "stet/look";

@palette { color: #1f5a48; gray: warm }

:root {
  --radius: 5px;
  --font-heading: "Iowan Old Style", "Palatino Linotype", Palatino, "Liberation Serif", serif;
  --desk: light-dark(#f3eddf, #171612);
  --card: light-dark(#fffdf7, #22201b);
  --border: light-dark(#ddd3bd, #3b372e);
  --secondary: light-dark(#f0e8d6, #332f27);
  --binding: #173f34;
  --gilt: #e6c875;
}

html, body { background: var(--desk); }
h2, h3 { font-family: var(--font-heading); }

.owner-0 { --owner: light-dark(#b02a3c, #f28b96); }
.owner-1 { --owner: light-dark(#24569f, #8ab4f5); }
.owner-2 { --owner: light-dark(#1c7048, #74cf9f); }
.owner-3 { --owner: light-dark(#a8500b, #f3ab66); }
.owner-4 { --owner: light-dark(#733d9c, #c9a0ec); }
.owner-5 { --owner: light-dark(#0c6c7a, #6ccbd9); }
.owner-6 { --owner: light-dark(#a32c77, #ee92c9); }
.owner-7 { --owner: light-dark(#616a12, #c2cc68); }
.owner-none { --owner: light-dark(#6b6455, #b0a896); }

.owner-tag { color: var(--owner); font-weight: 600; }

.masthead, main { padding-inline: max(clamp(0.75rem, 2vw, 1.5rem), (100% - 96rem) / 2); }

.masthead {
  display: flex;
  flex-wrap: wrap;
  align-items: center;
  justify-content: space-between;
  gap: 0.5rem 1rem;
  padding-block: 0.7rem 1rem;
  color: #f7f1e1;
  /* The lower edge is perforated. */
  background:
    radial-gradient(circle at 50% 100%, var(--desk) 4px, transparent 4.6px) bottom / 14px 6px repeat-x,
    var(--binding);
}

.masthead hgroup { display: flex; flex-flow: row wrap; align-items: baseline; gap: 0.2rem 1rem; }
.masthead h1 { margin: 0; color: var(--gilt); font-size: 1.75rem; }
.masthead h1 svg { margin-inline-end: 0.5rem; }
.masthead p { margin: 0; color: inherit; font: italic 1.05rem var(--font-heading); }

/* These are here since a view's own sheet doesn't reach the buttons of the views that it draws. */
.controls button { border: 1px solid #f7f1e140; background: #ffffff12; color: inherit; }
.controls button:hover:enabled { background: #ffffff2b; }
.controls button:disabled { opacity: 0.4; }
.controls button:focus-visible { outline-color: var(--gilt); }

.controls button.gilt, .controls button.gilt:hover:enabled {
  background: var(--gilt);
  color: var(--binding);
  font-weight: 600;
}

main { display: grid; grid-template-columns: minmax(0, 1fr); gap: 1rem; padding-block: 1rem 3rem; }

.workspace {
  display: grid;
  grid-template-columns: minmax(0, 1fr) 17rem;
  align-items: start;
  gap: 1rem;
}

.sheets, .workspace > aside {
  display: grid;
  grid-template-columns: minmax(0, 1fr);
  align-items: start;
  gap: 1rem;
}

.sheets { margin-top: 0.6rem; }

.panel {
  display: grid;
  grid-template-columns: minmax(0, 1fr);
  gap: 0.6rem;
  padding: 0.8rem 1rem 1rem;
  border: 1px solid var(--border);
  border-radius: var(--radius);
  background: var(--card);
}

.panel > header {
  display: flex;
  flex-wrap: wrap;
  align-items: center;
  justify-content: space-between;
  gap: 0.4rem 1rem;
}

.panel h2 { font-size: 1.25rem; }
.panel :is(h2, p) { margin: 0; }

.method { color: var(--muted-foreground); font-size: 0.83rem; }
.method h2 { color: var(--foreground); }
.method ol, .method li { margin: 0; }

@media print {
  html, body { background: none; }
  .screen-only, .masthead { display: none !important; }
  .workspace { display: block; }
  .album { print-color-adjust: exact; }
}

@media (width < 75rem) {
  .workspace { grid-template-columns: minmax(0, 1fr); }
  .workspace > aside { grid-template-columns: repeat(auto-fit, minmax(17rem, 1fr)); }

  /* In one column, the cash and the pins come before the long list of contested lots. */
  .workspace > div, .sheets { display: contents; }
  .contested-panel { order: 1; }
}

/* On a phone, the top is kept short enough for the first set to show. */
@media screen and (width < 40rem) {
  .masthead { padding-block: 0.4rem 0.8rem; }
  .masthead h1 { font-size: 1.35rem; }
  .masthead p { display: none; }
  .controls button:not(.icon) { flex: auto; padding-inline: 0.5rem; font-size: 0.8rem; }
  .controls button:not(.icon) svg { display: none; }
  main, .workspace { gap: 0.6rem; }
  main { padding-top: 0.6rem; }
  .panel[aria-label="Albums"] { gap: 0; padding-top: 0.5rem; }
  .album tr { row-gap: 0; padding-block: 0.3rem; }
}

/* These restyle extra/data_table, whose elements a view's own sheet doesn't reach. */
.panel :is(tr, th) { --row-background: var(--card); background: var(--card); }
.album th { color: var(--foreground); font-weight: 600; }
.album :is(td, th) { height: auto; padding: 2px 4px; }
.lots :is(td, th) { padding-inline: 6px; font-size: 0.8rem; }

/* These keep the members' names in view, along with views/album_table.stet. */
@media screen {
  .album.fits { overflow: visible; }
  .album th { top: var(--names-top); }
}

/* This is where the rows become cards. */
@media screen and (width <= 48rem) {
  .album td { flex-basis: 100%; }
  .album td:has(.uncollected) { display: none; }
}
