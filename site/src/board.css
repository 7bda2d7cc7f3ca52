#map {
  display: block;
  width: 100%;
  aspect-ratio: 1;
  border-radius: 6px;
  background: var(--paper);
  box-shadow: var(--lift);
  cursor: pointer;
  touch-action: none;
}

.caption {
  display: flex;
  align-items: center;
  gap: 0.9rem;
  margin: 0.45rem 0.2rem;
  font-size: 0.9rem;
  white-space: nowrap;
}

.square {
  flex: 1;
  overflow: hidden;
  text-overflow: ellipsis;
}

label { font-size: inherit }

/* A phone has room for either the square or the count. */
@media (width < 36rem) {
  .square:not(:empty) + .progress { display: none }

  .caption {
    min-height: 2.3em;
    margin-block: 0.25rem;
    font-size: 0.78rem;
    line-height: 1.15;
  }

  .square { white-space: normal }
}
