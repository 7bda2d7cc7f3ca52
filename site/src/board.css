#map {
  display: block;
  width: 100%;
  aspect-ratio: 1;
  border-radius: 6px;
  background: var(--paper);
  box-shadow: var(--lift);
  cursor: pointer;
  touch-action: none;
}

/* There's room for two lines, so that the tools below stay put. */
.caption {
  container-type: inline-size;
  display: flex;
  align-items: center;
  gap: 0.9rem;
  min-height: 2.3em;
  margin: 0.2rem;
  font-size: 0.9rem;
  white-space: nowrap;
}

.square {
  flex: 1;
  line-height: 1.15;
  white-space: normal;
}

label { font-size: inherit }

/* A small map has room for either the square or the count. */
@container (width < 30rem) {
  .square { font-size: 0.78rem }
  .square:not(:empty) + .progress { display: none }
}

@media (width < 36rem) {
  .caption { font-size: 0.78rem }
}

/* In one column, the map leaves room below it for the line of prints and the buttons. */
@media (width < 56rem) and (orientation: portrait), (width < 36rem) {
  #map {
    max-width: max(18rem, 100svh - 21rem);
    margin-inline: auto;
  }
}
