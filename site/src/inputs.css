.inputs {
  display: flex;
  grid-area: inputs;
  flex-direction: column;
  gap: 0.75rem;
  min-height: 0;
  padding: 0.875rem 1rem;
  border-inline-end: 1px solid var(--border);
}

.inputs :global([role="tablist"]) { flex: none; margin: 0 }
.pane { position: relative; flex: 1; min-height: 0; margin: -3px; padding: 3px; overflow: auto }
