.strip { display: flex; flex: none; overflow-x: auto; border-bottom: 1px solid var(--rule); scrollbar-width: thin; }

button {
  display: flex;
  flex-basis: 0;
  align-items: center;
  gap: 0.25rem;
  min-width: 3.6rem;
  height: 2.9rem;
  padding: 0.35rem 0.4rem;
  border-radius: 0;
  border-right: 1px solid var(--rule);
  background: color-mix(in srgb, var(--desk) 45%, transparent);
  outline-offset: -2px;
}

button:last-child { border-right: 0; }
button:hover { background: none; }
button[aria-pressed="true"] { background: none; box-shadow: inset 0 -2.5px var(--cursor); }

.thumbnail { flex: none; width: 1.4rem; height: 1.4rem; fill: none; stroke: var(--ink); stroke-linejoin: round; }
.sparkline { flex: 1; width: 0; height: 100%; overflow: visible; }
.area { fill: var(--tone); fill-opacity: 0.6; }
.axis { stroke: var(--corner); stroke-width: 0.5px; vector-effect: non-scaling-stroke; }
.tick { stroke: var(--tone); stroke-width: 2px; vector-effect: non-scaling-stroke; }
