.athlete { stroke-linecap: round; stroke-linejoin: round; transition: opacity 0.25s; }
.hidden { opacity: 0.25; }

.shade { fill: #0004; }
.legs { fill: none; stroke-width: 12; }
.arms { fill: none; stroke-width: 9; }
.shoes { stroke: #fff; stroke-width: 12; }
.dress { fill: var(--kit); stroke: var(--kit); stroke-width: 6; }
.bib, .hair { fill: #15110f; }
text { fill: #fff; font-size: 15px; font-weight: 700; text-anchor: middle; text-rendering: geometricPrecision; }
