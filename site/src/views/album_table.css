.collector { display: none; }
.set-name { font: 600 0.95rem/1.1 var(--font-heading); }

.strip {
  display: inline-flex;
  flex-wrap: wrap;
  gap: 2px;
  padding: 3px;
  border-radius: 3px;
  vertical-align: middle;
}

.strip.finished { background: light-dark(#fbe9a9, #3a2f0c); box-shadow: inset 0 0 0 1px #c9a23a; }

.strip.lost {
  background: repeating-linear-gradient(135deg, var(--destructive-soft) 0 4px, transparent 0 7px);
  outline: 1.5px dashed var(--destructive);
  outline-offset: -1px;
}

.space {
  position: relative;
  isolation: isolate;
  display: inline-grid;
  place-content: center;
  width: auto;
  min-width: 20px;
  height: 25px;
  min-height: 0;
  padding: 0 1px;
  border-radius: 0;
  font: 700 10px/1 "Arial Narrow", "Liberation Sans Narrow", sans-serif-condensed, sans-serif;
  white-space: nowrap;
  /* A space that's reached by the keyboard mustn't end up under the members' names. */
  scroll-margin-top: 2.5rem;
}

/* The paper is a layer of its own, so that its perforations don't cut the focus ring. */
.space:is(.owned, .gained)::before {
  content: "";
  position: absolute;
  inset: 0;
  z-index: -1;
  background: var(--paper);
  mask:
    linear-gradient(#000 0 0) center / calc(100% - 3px) calc(100% - 3px) no-repeat,
    radial-gradient(circle, transparent 1.1px, #000 1.5px) -2.5px -2.5px / 5px 5px;
}

.space.owned {
  --paper: light-dark(#d3cab4, #5c574b);
  color: light-dark(#554e3e, #ece6d6);
  cursor: default;
}

.space.gained { --paper: var(--owner); color: var(--card); }
.space.missing { padding: 0; border: 1px dashed var(--owner); color: var(--owner); }
button.space:hover { z-index: 1; scale: 1.25; }

.space.contested:not(:has(.pin-mark))::after {
  content: "";
  position: absolute;
  inset: -3px -2px auto auto;
  width: 8px;
  height: 8px;
  border: 1.5px solid var(--card);
  border-radius: 50%;
  background: var(--foreground);
}

.pin-mark {
  position: absolute;
  inset: -6px -3px auto auto;
  width: 14px;
  height: 14px;
  padding: 2px;
  border-radius: 50%;
  background: var(--foreground);
  fill: currentColor;
  rotate: 30deg;
}

.legend {
  display: flex;
  flex-wrap: wrap;
  gap: 0.3rem 0.8rem;
  margin: 0;
  padding: 0;
  font-size: 0.75rem;
}

.legend li { display: flex; align-items: center; gap: 0.3rem; margin: 0; }
.legend :is(.space, .strip) { min-width: 15px; height: 20px; }

/* In a narrow window the table has no columns, so each strip needs its member's name. */
@media screen and (width <= 48rem) {
  .collector { display: inline-block; width: 5.5rem; }
  .strip .space { min-width: 30px; height: 35px; font-size: 13px; }
}
