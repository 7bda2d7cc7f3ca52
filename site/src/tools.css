.tools {
  container-type: inline-size;
  display: grid;
  grid-template-columns: repeat(6, minmax(0, 1fr));
  gap: 0.35rem;
}

button {
  display: flex;
  align-items: center;
  justify-content: center;
  gap: 0.1rem 0.4rem;
  padding: 0.35rem 0.2rem;
  border-radius: 8px;
  background: light-dark(#ffffffb3, #10182bb3);
  box-shadow: 0 1px 3px rgb(20 40 60 / 0.25);
  font-size: 0.82rem;
  font-weight: 600;
  cursor: pointer;
}

button[aria-pressed="true"] {
  background: light-dark(white, #10182b);
  box-shadow: 0 0 0 2.5px var(--kite);
}

button:disabled {
  box-shadow: none;
  opacity: 0.5;
  cursor: default;
}

.swatch {
  display: grid;
  flex: none;
  place-items: center;
  width: 1.6rem;
  height: 1.6rem;
  font-size: 1.2rem;
}

canvas {
  width: 100%;
  border-radius: 5px;
}

@container (width < 33rem) {
  button {
    flex-direction: column;
    font-size: 0.75rem;
  }
}
