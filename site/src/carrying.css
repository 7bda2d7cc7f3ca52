.carried {
  position: fixed;
  z-index: 5;
  width: 8rem;
  border: 5px solid #fffefa;
  border-radius: 3px;
  box-shadow: var(--lift);
  translate: -50% -50%;
  rotate: -4deg;
  pointer-events: none;
}
