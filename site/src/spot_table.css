.spots { max-height: 17rem; font-size: 0.85rem }
.spots :global(th), .spots :global(td) { padding-inline: 0.3rem }
small { display: block; color: var(--muted-foreground); font-size: 0.68rem; line-height: 1 }
