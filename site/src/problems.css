.problems {
  position: fixed;
  z-index: 6;
  inset: auto 0 1rem;
  width: fit-content;
  max-width: calc(100% - 1.2rem);
  margin-inline: auto;
}

p {
  display: flex;
  align-items: center;
  gap: 0.8rem;
  margin: 0;
  padding: 0.4rem 0.5rem 0.4rem 1rem;
  border-radius: 8px;
  background: var(--ink);
  box-shadow: var(--lift);
  color: white;
}
