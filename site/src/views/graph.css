.graph { position: relative; flex: 1; min-height: 190px; margin: 0 1rem 1.5rem 4.8rem; }
.plot { position: absolute; inset: 0; }

.trace {
  position: absolute;
  inset: 0;
  width: 100%;
  height: 100%;
  cursor: crosshair;
  touch-action: pan-y;
}

.area { fill: var(--tone); fill-opacity: 0.28; }
.line { fill: none; stroke: var(--ink); stroke-width: 1.6px; stroke-linejoin: round; vector-effect: non-scaling-stroke; }

.sight { position: absolute; top: 0; bottom: 0; border-left: 1.5px solid var(--cursor); margin-left: -0.75px; pointer-events: none; }

.sight span {
  position: absolute;
  left: -0.75px;
  width: 9px;
  height: 9px;
  translate: -50% -50%;
  border: 1.5px solid var(--cursor);
  border-radius: 50%;
}

.graph-zoom { display: flex; align-items: center; gap: 0.5rem; margin-left: auto; }
.graph-zoom input { width: 7rem; }
.graph-zoom > :global(div) { position: static; }
.trace:focus:not(:focus-visible) { outline: none; }
