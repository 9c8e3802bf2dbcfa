.inspector {
  display: flex;
  grid-area: inspector;
  flex-direction: column;
  min-height: 0;
  border-inline-start: 1px solid var(--border);
}

header { display: flex; align-items: center; gap: 0.75rem; padding: 0.875rem 1rem 0.25rem }
header :global(.swatch) { font-size: 1.5rem }
h2 { margin: 0; font-size: 1.1rem; overflow-wrap: anywhere }
p, ol { margin: 0 }

.inspector :global([role="tablist"]) { flex: none; margin: 0; padding-inline: 1rem }

.details {
  display: flex;
  flex-direction: column;
  gap: 0.875rem;
  margin: 0;
  padding: 0.875rem 1rem 0;
  overflow: auto;
}

.details > :global(*) { flex: none }

/* A list ends with its cover, which stands in for the gap below it. */
.space-list { display: flex; flex-direction: column; margin-bottom: -0.875rem }

/* A long list gives way to the panel, so that the bottom of its box is in view. */
.details > .space-list:has(li:nth-child(13)) { flex: 0 1 auto; min-height: 10rem }

.space-list h3 { margin: 0 0 0.375rem; color: var(--tone); font-size: 0.8rem }

.box { max-height: 18rem; overflow: auto; isolation: isolate; scroll-padding-bottom: 2rem }
.space-list ul { display: flex; flex-wrap: wrap; gap: 0.25rem; margin: 0; padding: 0; list-style: none }

.space-list li {
  margin: 0;
  padding: 0.1rem 0.4rem;
  border: 1px solid color-mix(in srgb, var(--tone) 40%, transparent);
  border-radius: 4px;
  background: color-mix(in srgb, var(--tone) 10%, transparent);
  font-size: 0.75rem;
  cursor: default;
}

.space-list li:hover { border-color: white }

.more, .cover { height: 1.5rem }
.cover { position: relative; margin-top: -1.5rem; background: var(--background) }

.more {
  position: sticky;
  bottom: -1px;
  background: linear-gradient(transparent, var(--background) 35%);
  font-size: 0.75rem;
  line-height: 1.8rem;
  text-align: center;
  overflow: clip;
  pointer-events: none;
}

/* The panel's own cover takes the place of its bottom padding. */
.details > .cover { margin-top: -2.375rem }

.pin-note, .kept-note { display: flex; align-items: center; gap: 0.5rem; color: var(--pinned) }
.hint { color: var(--muted-foreground); font-size: 0.8rem }
#culprit b { color: var(--cut) }
