.inspector {
  display: flex;
  grid-area: inspector;
  flex-direction: column;
  min-height: 0;
  border-inline-start: 1px solid var(--border);
}

header { display: flex; align-items: center; gap: 0.75rem; padding: 0.875rem 1rem 0.25rem }
header :global(.swatch) { font-size: 1.5rem }
h2 { margin: 0; font-size: 1.1rem; overflow-wrap: anywhere }
p, ol { margin: 0 }

.inspector :global([role="tablist"]) { flex: none; margin: 0; padding-inline: 1rem }

.details {
  display: grid;
  grid-template-columns: minmax(0, 1fr);
  grid-auto-rows: max-content;
  gap: 0.875rem;
  margin: 0;
  padding: 0.875rem 1rem;
  overflow: auto;
}

.space-list h3 { margin: 0 0 0.375rem; color: var(--tone); font-size: 0.8rem }

.space-list ul {
  display: flex;
  flex-wrap: wrap;
  gap: 0.25rem;
  max-height: 18rem;
  margin: 0;
  padding: 0;
  overflow: auto;
  list-style: none;
}

.space-list li {
  margin: 0;
  padding: 0.1rem 0.4rem;
  border: 1px solid color-mix(in srgb, var(--tone) 40%, transparent);
  border-radius: 4px;
  background: color-mix(in srgb, var(--tone) 10%, transparent);
  font-size: 0.75rem;
  cursor: default;
}

.space-list li:hover { border-color: white }

.pin-note, .kept-note { display: flex; align-items: center; gap: 0.5rem; color: var(--pinned) }
.hint { color: var(--muted-foreground); font-size: 0.8rem }
#culprit b { color: var(--cut) }
