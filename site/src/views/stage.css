.stage { display: block; width: 100%; height: 100%; cursor: crosshair; }
.letters { fill: var(--ink); fill-rule: evenodd; }
.strokes { fill: none; stroke: var(--ink); stroke-width: 6; stroke-linecap: round; stroke-linejoin: round; }
.ring { fill: var(--tone); fill-opacity: 0.25; stroke: var(--tone); stroke-width: 2.5px; vector-effect: non-scaling-stroke; }
.lens rect { fill: var(--cursor); fill-opacity: 0.07; stroke: var(--cursor); stroke-width: 1.5px; vector-effect: non-scaling-stroke; }
.lens circle { fill: var(--cursor); stroke: var(--paper); stroke-width: 1.5; }
.start { fill: var(--left); stroke: var(--paper); stroke-width: 2; stroke-linejoin: round; }
