.map { display: block; width: 100%; border-radius: var(--radius); user-select: none; }

.surround { fill: var(--surround); }
.markings { fill: none; stroke: #fff; stroke-width: 7; }
.floor { fill: var(--court); }
.painted { fill: var(--goal-circle); }
.unseen { fill: #07120f; opacity: 0.55; }
.track { fill: none; stroke: #fff8; stroke-width: 9; stroke-dasharray: 1 26; stroke-linecap: round; }

.player, .ball { transition: opacity 0.25s; }
.player circle { fill: var(--kit); stroke: #fff; stroke-width: 5; }
.player text {
  fill: color-mix(in srgb, var(--kit) 45%, #fff);
  stroke: #07120fb0;
  stroke-width: 10;
  stroke-linejoin: round;
  paint-order: stroke;
  font-size: 56px;
  font-weight: 700;
  text-anchor: middle;
}
.ball { fill: #fff; stroke: #ff5a3c; stroke-width: 7; }
.hidden { opacity: 0; }
.shows-hidden .hidden { opacity: 0.5; }

.umpire path { fill: #fff; stroke: #07120f; stroke-width: 8; stroke-linejoin: round; }
.umpire circle { fill: #07120f; }
.umpire.suggested path { fill: var(--suggested); }
