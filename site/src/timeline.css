.timeline { padding: 0.5rem 1rem 0.75rem; border-top: 1px solid var(--border) }
.transport { display: flex; flex-wrap: wrap; align-items: center; gap: 0.25rem }
.transport label { margin-inline-start: 0.5rem }
.play { width: 6rem }
#position { margin-inline-start: auto }

.scrubber {
  container-type: inline-size;
  position: relative;
  display: flex;
  height: 3.25rem;
  margin-top: 0.375rem;
}

.scrubber:has(:focus-visible) { outline: 2px solid var(--ring); outline-offset: 2px }

.scrubber input {
  appearance: none;
  position: absolute;
  inset: 0;
  width: 100%;
  height: 100%;
  margin: 0;
  opacity: 0;
  cursor: ew-resize;
}

/* With a thumb that's one slot wide, a click lands on the bar that's under it. */
.scrubber input::-webkit-slider-thumb { appearance: none; width: calc(100cqw / var(--slots)); height: 3rem }
.scrubber input::-moz-range-thumb { width: calc(100cqw / var(--slots)); border: 0 }

.slot {
  position: relative;
  display: flex;
  flex: 1;
  align-items: end;
  justify-content: center;
  min-width: 0;
  padding-top: 0.9rem;
  border-radius: 3px;
}

.bar { width: 80%; border-radius: 2px 2px 0 0 }
.now { background: #fff2; outline: 1px solid #fffa }
.now ~ .slot > * { opacity: 0.3 }

.slot::before { position: absolute; top: 0; font-size: 0.7rem; line-height: 1.2 }
.spill::before { content: "▼"; color: var(--bad) }
.pinned::before { content: "●"; color: var(--pinned) }
