.sightline, .pin { color: var(--unseen); }
.clear { color: var(--seen); }
.suggested { color: var(--suggested); }

.sightline { fill: none; stroke: currentColor; stroke-width: 13; stroke-linecap: round; }
.sightline.suggested { stroke-width: 9; }
.faint { opacity: 0.85; stroke-width: 7; }
.lost { stroke-dasharray: 4 20; }

.pin rect { fill: #07120f; stroke: currentColor; stroke-width: 6; }
.pin text { fill: currentColor; font-size: 52px; font-weight: 700; text-anchor: middle; }

.stretches { fill: none; stroke: var(--seen); stroke-width: 64; stroke-linejoin: round; opacity: 0.5; }
.stop { fill: currentColor; }
.covered { fill: none; stroke: currentColor; stroke-width: 11; stroke-linejoin: round; }
