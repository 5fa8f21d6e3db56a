.chart { display: block; width: 100%; }
text { fill: var(--muted-foreground); font-size: 13px; }
.numeral { fill: var(--foreground); font-weight: 700; }
.grid { stroke: var(--border); }
.bar { stroke: #2c2c2c; stroke-width: 14; }
.bar.open { stroke: var(--seen); opacity: 0.45; }
.route { fill: none; stroke: #fff; stroke-width: 2.5; stroke-linejoin: round; }
.suggested { stroke: var(--suggested); }
/* The other routes often run along the guide's, so it's wide enough to show on both sides of them. */
.guide { stroke: var(--guide); stroke-width: 8; opacity: 0.7; }
.now { stroke: var(--primary); stroke-width: 1.5; }
