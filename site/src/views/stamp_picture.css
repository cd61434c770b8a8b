/* The stamps sit on a black mount, as they would in a stock book. */
.picture {
  display: grid;
  flex: none;
  place-content: center;
  width: 6.4em;
  height: 7.4em;
  border-radius: 3px;
  background: light-dark(#26241f, #0c0b09);
  font-size: 10px;
}

.picture.joined { grid-template-columns: auto auto; }
.joined .stamp { font-size: 0.6em; }

.stamp {
  position: relative;
  display: grid;
  width: 4.8em;
  height: 6em;
  padding: 0.5em;
  overflow: hidden;
  background: #fbf5e4;
  mask:
    linear-gradient(#000 0 0) center / calc(100% - 0.5em) calc(100% - 0.5em) no-repeat,
    radial-gradient(circle, transparent 0.15em, #000 0.2em) -0.3em -0.3em / 0.6em 0.6em;
}

.design {
  display: grid;
  place-content: center;
  justify-items: center;
  overflow: hidden;
  outline: 1px solid #fbf5e499;
  outline-offset: -0.25em;
  color: #fbf5e4;
  font: 700 1.3em/1.1 var(--font-heading);
  white-space: nowrap;
}

.subject { width: 1.85em; height: 1.85em; stroke-width: 1.5; }

/* This is the postmark. */
.used::after {
  content: "";
  position: absolute;
  inset: -1.8em -1.6em auto auto;
  width: 4.2em;
  height: 4.2em;
  border: 0.4em double #1119;
  border-radius: 50%;
}

.poor {
  clip-path: polygon(0 0, 100% 0, 100% 72%, 88% 80%, 86% 90%, 70% 100%, 0 100%);
  filter: sepia(0.5);
}
