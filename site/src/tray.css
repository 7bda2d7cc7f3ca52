.tray {
  --gap: 0.75rem;
  display: grid;
  grid-template-columns: repeat(auto-fill, minmax(max(5.1rem, 100% / var(--columns, 3) - var(--gap)), 1fr));
  gap: 1.5rem var(--gap);
  margin: 0;
  padding: 2rem 0 0;
  list-style: none;
}

.tray[data-count="9"] { --columns: 5 }
.tray[data-count="12"] { --columns: 6 }
.tray[data-count="16"] { --columns: 6 }

/* A tall window has room for more rows of larger prints. */
@media (height > 54rem) {
  .tray[data-count="12"] { --columns: 4 }
}

/* Each print brings its own stretch of the line that they all hang from. */
li {
  position: relative;
  margin: 0;
}

li::before {
  content: "";
  position: absolute;
  inset: -0.7rem calc(var(--gap) / -2) auto;
  height: 0.5rem;
  border-bottom: 2px solid light-dark(#7d6b4f, #b9a888);
  border-radius: 0 0 50% 50%;
}

.print {
  position: relative;
  display: block;
  width: 100%;
  max-width: 10rem;
  margin-inline: auto;
  padding: 0.6rem 0.35rem 0.35rem;
  border-radius: 3px;
  background: #fffefa;
  box-shadow: var(--lift);
  color: var(--ink);
  cursor: pointer;
  user-select: none;
  transform-origin: top;
  transition: rotate 0.2s, box-shadow 0.2s;
}

li:nth-child(3n + 1) .print { rotate: -1.2deg }
li:nth-child(3n + 2) .print { rotate: 0.9deg }

li .print:hover { rotate: 0deg }

li .print[aria-pressed="true"] {
  box-shadow: 0 0 0 3px var(--kite), var(--lift);
  rotate: 0deg;
}

.print:focus-visible { outline-offset: 5px }

[aria-pressed="true"] .peg {
  background: var(--kite);
  color: white;
}

.peg {
  position: absolute;
  z-index: 1;
  top: -0.95rem;
  left: 50%;
  width: 1.45rem;
  translate: -50%;
  border-radius: 4px;
  background: #e6c48c;
  box-shadow: 0 1px 2px rgb(0 0 0 / 0.4);
  font-size: 0.8rem;
  font-weight: 700;
  line-height: 1.35rem;
  text-align: center;
}

.photo {
  display: block;
  width: 100%;
  aspect-ratio: 1;
  transition: rotate 0.4s, opacity 0.4s;
}

/* A pinned print has done its job, so it steps back. */
.tray:not(.solved) .pinned:not([aria-pressed="true"]) .photo { opacity: 0.5 }

.pinned:not([aria-pressed="true"]) .peg {
  background: var(--pin);
  color: white;
}

.foot {
  display: flex;
  align-items: center;
  justify-content: space-between;
  gap: 0.2rem;
  margin-top: 0.3rem;
}

.places {
  color: #6a6357;
  font-size: 0.78rem;
  line-height: 1.1;
  text-align: start;
}

.places.few {
  color: #b8241a;
  font-weight: 700;
}

.pinned .places { color: var(--pin) }

.inset {
  flex: none;
  width: 30%;
  min-width: 1.9rem;
  aspect-ratio: 1;
}

/* A print that's pinned on trial has stitches, as its squares on the map do. */
.on-trial { background: #f3e2fc }

.on-trial::after {
  content: "";
  position: absolute;
  inset: 0;
  border: 3px dashed var(--trial);
  border-radius: inherit;
}

.print.pinned.on-trial .peg {
  background: var(--trial);
  color: white;
}

.pinned.on-trial .places { color: var(--trial) }

/* Where there's little room, the line is one row that scrolls sideways. */
@media (width < 56rem) and (orientation: portrait), (width < 36rem), (height < 30rem) {
  .tray {
    position: relative;
    grid-auto-columns: 5.6rem;
    grid-auto-flow: column;
    grid-template-columns: none;
    margin-inline: -0.6rem;
    padding: 1.1rem 0.9rem 0.8rem;
    overflow-x: auto;
    scrollbar-width: thin;
  }
}

/* A short phone has smaller prints, so that the map needn't shrink much. */
@media (width < 36rem) and (height < 46rem) {
  .tray {
    grid-auto-columns: 4.9rem;
    padding-bottom: 0.5rem;
  }

  .print { padding: 0.5rem 0.25rem 0.25rem }
  .foot { margin-top: 0.15rem }
  .places { font-size: 0.72rem }
  .inset { min-width: 1.6rem }
}

@media (prefers-reduced-motion: no-preference) {
  .tray { scroll-behavior: smooth }
}
