.stepper,
.flight {
  display: flex;
  align-items: center;
  justify-content: center;
}

.flight {
  gap: 0.25rem;
  min-width: 5rem;
  font-weight: 600;
  white-space: nowrap;
}

.finished {
  display: flex;
  color: light-dark(#14803c, #5fd08a);
}
