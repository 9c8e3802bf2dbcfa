.desk {
  display: grid;
  grid-template:
    "inputs verdict verdict" auto
    "inputs middle inspector" minmax(0, 1fr)
    / 19rem minmax(0, 1fr) 25rem;
  height: max(40rem, 100dvh - var(--bar-height) - 3.5rem);
  border-bottom: 1px solid var(--border);
}

.middle {
  display: grid;
  grid-area: middle;
  grid-template: minmax(0, 1fr) auto / minmax(0, 1fr);
}
