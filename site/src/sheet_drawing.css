rect { vector-effect: non-scaling-stroke }

.sprite { cursor: pointer }
.name { fill: currentColor; font-family: monospace; font-weight: 700; text-anchor: middle; dominant-baseline: central }
.pixels { transition: fill-opacity 0.2s }
.sprite.faded:not(:hover, .culprit) .pixels { fill-opacity: 0.5 }
.sprite.culprit .padding { stroke: var(--cut); stroke-width: 3 }
.sprite:hover .padding, .sprite.latest .padding { stroke: white; stroke-width: 2 }

.mark { fill: none; stroke: var(--changed); stroke-linecap: round; pointer-events: none }
.mark .edge { stroke-linecap: butt; stroke-width: 2 }
.mark path { stroke-width: 8; vector-effect: non-scaling-stroke }
.mark .halo { stroke: black; stroke-width: 12 }
.mark.resized { stroke-linecap: square }
.mark.resized .edge { stroke-dasharray: 4 3 }

/* The fill is faint, so that where free rectangles overlap it adds up. */
.space {
  fill: var(--tone);
  fill-opacity: 0.13;
  stroke: var(--tone);
  stroke-width: 1.25;
  pointer-events: none;
}

.space.discarded { stroke-dasharray: 5 4; stroke-width: 2 }

.cut { pointer-events: none }
.cut path { fill: var(--well); fill-opacity: 0.85; stroke: none }
.shipped { fill: none; stroke: white; stroke-dasharray: 4 3; stroke-width: var(--cut-width, 1) }

@media (prefers-reduced-motion: no-preference) {
  .sprite.latest, .space.piece {
    transform-box: fill-box;
    transform-origin: center;
    animation: arrive 0.18s ease-out;
  }
}

@keyframes arrive {
  from { opacity: 0; transform: scale(0.85) }
}

.misfit { color: white; filter: drop-shadow(0 0 4px black); pointer-events: none }
.nearest { fill: var(--free); fill-opacity: 0.25; stroke: var(--free); stroke-width: 2.5 }
.needed { fill: #f0203c; fill-opacity: 0.7; stroke: white; stroke-dasharray: 6 3; stroke-width: 1.5 }

.candidate, .rank { cursor: pointer }
.candidate .box { fill: var(--good); fill-opacity: 0.1; stroke: #fffc; stroke-dasharray: 4 3 }
.candidate.taken .box { fill-opacity: 0.5; stroke-dasharray: none; stroke-width: 2 }
.candidate:hover .box, .candidate.pointed .box { fill: white; fill-opacity: 0.4; stroke-width: 2 }
.rank { fill: white; font-weight: 700; text-anchor: end }
