.build-bar {
  display: flex;
  grid-area: build;
  flex-wrap: wrap;
  align-items: center;
  gap: 0.375rem 0.5rem;
  padding: 0.375rem 1rem;
  border-bottom: 1px solid var(--border);
  font-size: 0.85rem;
}

h2 { margin: 0 0.25rem 0 0; font-size: inherit }
p { margin: 0 }
