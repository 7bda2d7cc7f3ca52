#map {
  display: block;
  width: 100%;
  aspect-ratio: 1;
  border-radius: 6px;
  background: var(--paper);
  box-shadow: var(--lift);
  cursor: pointer;
  touch-action: none;
}

.caption {
  display: flex;
  justify-content: space-between;
  gap: 1rem;
  margin: 0.45rem 0.2rem;
  font-size: 0.9rem;
  white-space: nowrap;
}

.square {
  overflow: hidden;
  text-overflow: ellipsis;
}
