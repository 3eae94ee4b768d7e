select { width: auto }

.readout {
  display: grid;
  grid-template-columns: 9.5rem 1fr auto;
  gap: 0 1rem;
  margin: 0.5rem 0 1rem;
  padding: 0.45rem 0.8rem;
  border-radius: var(--radius);
  background: var(--muted);
  font-size: 0.875rem;
}

@media (width < 44rem) {
  .readout { grid-template-columns: 1fr }
}
