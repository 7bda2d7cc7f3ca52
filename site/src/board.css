#map {
  display: block;
  width: 100%;
  aspect-ratio: 1;
  border-radius: 6px;
  background: var(--paper);
  box-shadow: var(--lift);
  cursor: pointer;
  touch-action: none;
}
