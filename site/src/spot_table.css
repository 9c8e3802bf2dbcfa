.spots { max-height: 17rem; font-size: 0.85rem }
.spots :global(th), .spots :global(td) { padding-inline: 0.45rem }
small { color: var(--muted-foreground) }
