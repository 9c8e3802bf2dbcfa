.settings { display: grid; grid-template-columns: repeat(6, minmax(0, 1fr)); gap: 0.625rem 0.5rem }
label { grid-column: span 2; color: var(--muted-foreground); font-size: 0.8rem }
.half { grid-column: span 3 }
.whole { grid-column: span 6 }
input[inputmode], select { width: 100%; min-width: 0; color: var(--foreground) }

/* A notice comes as its field is left, so it mustn't move whatever is being clicked. */
.ranges {
  display: grid;
  position: fixed;
  z-index: 10;
  inset: 0.375rem 1rem auto;
  gap: 0.25rem;
  width: fit-content;
  margin-inline: auto;
}

.ranges p {
  display: flex;
  align-items: center;
  gap: 0.5rem;
  margin: 0;
  padding-block: 0.25rem;
  outline: 1px solid var(--bad);
}

/* Here the verdict is beside the fields, so each notice has a place in the top bar, over the tagline. */
@media (width >= 72rem) {
  .ranges {
    grid-template-columns: repeat(3, minmax(0, 26rem));
    inset: 0.25rem 19rem auto 6rem;
    width: auto;
    background: var(--background);
    font-size: 0.8rem;
  }

  .ranges p { justify-content: space-between; padding-inline: 0.5rem; line-height: 1.2 }
}
