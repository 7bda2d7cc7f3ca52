.stepper,
.flight {
  display: flex;
  align-items: center;
  justify-content: center;
}

.flight {
  gap: 0.25rem;
  min-width: 4.2rem;
  font-weight: 600;
  white-space: nowrap;
}
