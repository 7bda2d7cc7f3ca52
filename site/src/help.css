.help { width: min(36rem, 100% - 1.5rem) }

header {
  display: flex;
  align-items: center;
  justify-content: space-between;
}

h2 {
  margin: 0;
  font-size: 1.5rem;
}

li + li { margin-top: 0.3rem }

.key {
  display: flex;
  align-items: center;
  gap: 0.8rem;
}

canvas {
  flex: none;
  width: 3.4rem;
  border: 1px solid #d9cdb0;
  border-radius: 5px;
}
