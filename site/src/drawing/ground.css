.surround { fill: var(--surround); }
.floor { fill: var(--court); }
.painted { fill: var(--goal-circle); }
.floor, .painted { stroke: #fff; stroke-width: 1.6; stroke-linejoin: round; }
