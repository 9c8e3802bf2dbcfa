@import "stet/look";

@palette { color: #38bdf8; gray: cool }

:root {
  --bar-height: 3.25rem;
  --font-size: 14px;
  --radius: 6px;
  --well: #0a0d13;

  /* Each color means one thing, in the drawing, the timeline and the text. */
  --free: #56b8f5;
  --good: #4ade9b;
  --cut: #fbbf4a;
  --bad: #ff6b7d;
  --pinned: #c9a2ff;
  --changed: #eaff5e;
}

/* A checkerboard is how image editors show pixels that are empty. */
.sheet {
  display: block;
  background: repeating-conic-gradient(#171c26 0 25%, #1d2330 0 50%) 0 0 / 16px 16px;
  outline: 1px solid #3a4458;
}

.swatch {
  display: inline-grid;
  flex: none;
  place-items: center;
  width: 1.7em;
  height: 1.7em;
  border-radius: 0.25em;
  color: #000b;
}

.free { --tone: var(--free) }
.fitting, .surviving { --tone: var(--good) }
.touched, .piece { --tone: var(--cut) }
.discarded { --tone: var(--bad) }

.better { color: var(--good); font-weight: 600 }
.worse { color: var(--bad) }
