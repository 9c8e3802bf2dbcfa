p { margin: 0 0 0.5rem; font-size: 0.8rem }
.order { gap: 0.125rem }
.order :global(li) { padding-block: 0.125rem }

details { margin-bottom: 0.75rem; font-size: 0.8rem }
.kept-order { margin: 0; padding: 0; list-style: none }
.kept-order li { display: flex; align-items: center; gap: 0.75rem; margin: 0; padding: 0.25rem 0.625rem }
.kept-order li > :global(svg) { color: var(--pinned) }

.entry { display: flex; flex: 1; align-items: center; gap: 0.4rem; min-width: 0; font-size: 0.8rem }
.name { flex: 1; overflow: hidden; text-overflow: ellipsis; white-space: nowrap }
.now .name { color: var(--free); font-weight: 700 }
