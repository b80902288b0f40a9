.magnifier { min-height: 16rem; }
.glass { position: absolute; inset: 0; width: 100%; height: 100%; cursor: crosshair; }
.letters { fill: var(--ink); opacity: 0.11; }
.edge { fill: none; stroke: var(--ink); stroke-width: 1.8; stroke-linejoin: round; }
.tangent { stroke: var(--accident); stroke-width: 1; stroke-dasharray: 5 3; }
.handle { stroke: var(--cursor); stroke-width: 1.2; }
.knob { fill: var(--paper); stroke: var(--cursor); stroke-width: 1.2; }
.sight { fill: none; stroke: var(--cursor); stroke-width: 1.5; }
.scale-bar path { fill: none; stroke: var(--ink); }
.scale-bar text { fill: var(--ink); font-size: 12px; paint-order: stroke; stroke: var(--paper); stroke-width: 3; }
