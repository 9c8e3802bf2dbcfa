.inputs {
  display: flex;
  grid-area: inputs;
  flex-direction: column;
  gap: 0.75rem;
  min-height: 0;
  padding: 0.875rem 1rem;
  border-inline-end: 1px solid var(--border);
}
