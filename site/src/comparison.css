.comparison :global(td) { padding: 0.125rem 0.25rem }

.trial {
  display: flex;
  align-items: center;
  justify-content: start;
  gap: 0.5rem;
  width: 8.75rem;
  height: 3.5rem;
  padding: 0 0.375rem;
  border: 1px solid transparent;
  border-radius: var(--radius);
  line-height: 1.25;
}

button.trial:hover { background: #fff1 }
.trial[aria-pressed="true"] { border-color: var(--free) }
small { display: block; color: var(--muted-foreground) }

svg { flex: none; width: 2.75rem; max-height: 2.75rem; fill: #8592aa }
svg.better { fill: var(--good) }
path { stroke: var(--well); stroke-width: 0.6; vector-effect: non-scaling-stroke }
