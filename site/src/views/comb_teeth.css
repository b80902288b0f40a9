path { fill: none; vector-effect: non-scaling-stroke; }
.teeth { stroke: var(--tone); stroke-opacity: 0.55; }
.tips { stroke: var(--corner); stroke-opacity: 0.6; }
