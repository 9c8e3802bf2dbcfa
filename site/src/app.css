.damage { display: flex; align-items: center; gap: 1rem; margin: 0; border-radius: 0 }
.damage p { flex: 1; margin: 0 }

.desk {
  display: grid;
  grid-template:
    "inputs verdict verdict" auto
    "inputs build build" auto
    "inputs middle inspector" minmax(0, 1fr)
    / 19rem minmax(0, 1fr) 25rem;
  height: max(40rem, 100dvh - var(--bar-height) - 3.5rem);
  border-bottom: 1px solid var(--border);
}

.middle {
  display: grid;
  grid-area: middle;
  grid-template: minmax(0, 1fr) auto / minmax(0, 1fr);
}

.reports {
  display: grid;
  grid-template-columns: minmax(0, 6fr) minmax(0, 5fr);
  gap: 2rem 3rem;
  padding: 1rem 1.5rem 3rem;
}

.reports :global(h2) { margin: 0; font-size: 1.1rem }
.reports :global(h2 + p) { margin: 0.25rem 0 0.5rem }
.reports .stack { --gap: 2rem; grid-template-columns: minmax(0, 1fr); align-content: start }

@media (width < 82rem) {
  .reports { grid-template-columns: minmax(0, 1fr) }
}

@media (width < 72rem) {
  .desk {
    grid-template:
      "verdict verdict" auto
      "build build" auto
      "middle middle" 38rem
      "inputs inspector" 38rem
      / minmax(0, 1fr) minmax(25rem, 1fr);
    height: auto;
  }
}

@media (width < 44rem) {
  .desk {
    grid-template:
      "verdict" auto
      "build" auto
      "middle" calc(100vw + 14rem)
      "inspector" auto
      "inputs" 40rem
      / minmax(0, 1fr);
  }

  .reports { padding-inline: 1rem }
}
