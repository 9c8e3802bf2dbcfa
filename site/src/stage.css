.stage {
  display: grid;
  grid-template: minmax(0, 1fr) / auto minmax(0, 1fr);
  min-height: 0;
  background: var(--well);
}

.thumbnails {
  display: flex;
  flex-direction: column;
  gap: 0.5rem;
  padding: 0.75rem 0 0.75rem 0.75rem;
  overflow: auto;
}

.thumbnails button {
  display: grid;
  flex: none;
  gap: 0.25rem;
  width: 5.25rem;
  padding: 0.375rem;
  border: 1px solid transparent;
  border-radius: var(--radius);
  color: var(--muted-foreground);
  font-size: 0.75rem;
  text-align: center;
}

.thumbnails button[aria-pressed="true"] {
  border-color: var(--free);
  color: var(--foreground);
}

.thumbnails :global(.sheet) { width: 100%; max-height: 6rem }

.easel { container-type: size }

/* The drawing keeps its shape, and is as large as the easel allows. */
.canvas {
  position: relative;
  width: min(100cqw - 4.5rem, (100cqh - 2.5rem) * var(--shape));
  margin-inline: auto;
  translate: -1.25rem;
}

#drawing { --cut-width: 2; width: 100%; overflow: visible }

.highlight {
  fill: #fff3;
  stroke: white;
  stroke-width: 2;
  pointer-events: none;
  vector-effect: non-scaling-stroke;
}

.old-place {
  fill: var(--pinned);
  fill-opacity: 0.5;
  stroke: white;
  stroke-width: 2;
  vector-effect: non-scaling-stroke;
}

/* In a column, the zoom buttons fit in the margin beside the sheet. */
.easel :global(:has(> button[aria-label="Zoom in"])) { flex-direction: column }

/* A wide sheet needs the stage's width, so its thumbnails go above it. So do a phone's. */
.landscape { grid-template: auto minmax(0, 1fr) / minmax(0, 1fr) }
.landscape .thumbnails { flex-direction: row; padding-bottom: 0 }

@media (width < 44rem) {
  .stage { grid-template: auto minmax(0, 1fr) / minmax(0, 1fr) }
  .thumbnails { flex-direction: row; padding-bottom: 0 }
  .thumbnails button { width: 4rem }
}
