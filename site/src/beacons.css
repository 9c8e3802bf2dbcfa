/* --left, --right, --top and --bottom are fractions of the sheet. All else is in screen units. */
.beacon, .target { position: absolute; inset: 0; pointer-events: none }
.beacon { --reach: 0.75rem; --middle: 50% }
.target { --middle: calc((var(--left) + var(--right)) * 50%) }
.above { --tone: var(--cut) }
.below { --tone: var(--bad) }

.ring, .line, .label { position: absolute }

.ring {
  top: calc(var(--top) * 100% - var(--reach));
  right: calc(100% - var(--right) * 100% - var(--reach));
  bottom: calc(100% - var(--bottom) * 100% - var(--reach));
  left: calc(var(--left) * 100% - var(--reach));
  border: 2px solid var(--tone);
  border-radius: 1rem;
  box-shadow: 0 0 0 2px #000b, inset 0 0 0 2px #000b;
}

.line { left: calc(var(--middle) - 1px); width: 2px; background: var(--tone); box-shadow: 0 0 0 1px #000b }
.above .line { top: 0; bottom: calc(100% - var(--top) * 100% + var(--reach)) }
.below .line { top: calc(var(--bottom) * 100% + var(--reach)); bottom: 0 }

/* A label slides along its line, so that it stays clear of the zoom buttons. */
.label {
  left: var(--middle);
  min-height: 0;
  padding: 0 0.4rem;
  border-radius: 3px;
  background: var(--tone);
  color: black;
  font-size: 0.75rem;
  font-weight: 700;
  line-height: 1.1rem;
  white-space: nowrap;
  translate: calc(-1 * var(--middle));
}

.above .label { bottom: 100% }
.below .label { top: 100% }
button.label { text-decoration: underline; pointer-events: auto }
