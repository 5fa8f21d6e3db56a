.guide { fill: none; stroke: var(--guide); }
.guide path { stroke-width: 56; stroke-linejoin: round; opacity: 0.6; }

/* The ring is wider than the umpire, so it still shows when she's on it. */
.guide circle { stroke-width: 20; filter: drop-shadow(0 0 8px #07120f); }

.cue rect { fill: var(--guide); }
.cue text { fill: #07120f; font-size: 38px; font-weight: 700; text-anchor: middle; }

/* The cue grows with the view, and has to be legible on a phone. */
@media (min-width: 56rem) and (min-height: 32rem) {
  .cue { scale: 0.6; }
}
