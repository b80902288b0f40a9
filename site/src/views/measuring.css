.measured { --tone: color-mix(in srgb, var(--cursor) 60%, transparent); }
.flag { position: absolute; top: 0; bottom: -0.2rem; border-left: 1.5px dashed var(--cursor); pointer-events: none; }

.flag span {
  position: absolute;
  bottom: 1.7rem;
  z-index: 2;
  translate: -50%;
  padding: 0.2rem 0.4rem;
  border-radius: 4px;
  background: var(--cursor);
  color: var(--paper);
  font-size: 0.8rem;
  font-weight: 700;
  line-height: 1;
}

.stretch { fill: none; stroke: var(--cursor); stroke-width: 4px; stroke-linecap: round; stroke-linejoin: round; vector-effect: non-scaling-stroke; }
.readout { display: flex; flex: 1; flex-wrap: wrap; align-items: center; gap: 0.25rem; min-width: 0; }

/* There's room for two lines, so the graph doesn't jump as the figures change during a drag. */
.readout p { flex: 1 1 13rem; align-content: center; min-height: 2.5em; margin: 0 0.4rem; font-size: 0.92rem; line-height: 1.25; }

@media (max-width: 639px) {
  .readout { flex-basis: 100%; order: 1; }
}

.readout b { color: var(--cursor); }
