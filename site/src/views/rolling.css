.track { position: absolute; inset: 0; overflow: hidden; pointer-events: none; }
.track svg { position: absolute; width: 100%; height: 100px; translate: 0 -50%; overflow: visible; }
path { fill: none; stroke: var(--ink); stroke-opacity: 0.22; stroke-width: 1.2px; vector-effect: non-scaling-stroke; }
path.closed { fill: var(--ink); fill-opacity: 0.045; }
