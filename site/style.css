@import "stet/look";

@palette { color: #1f6f78; gray: warm; buttons: ink }

:root {
  --font-size: 14px;
  --font-heading: "Iowan Old Style", "Palatino Linotype", Palatino, Georgia, serif;
  --radius: 7px;

  --desk: light-dark(#efeae0, #121315);
  --paper: light-dark(#fffdf8, #1c1e21);
  --ink: light-dark(#23252b, #ece7dc);
  --rule: light-dark(#e0d9cb, #32353a);

  /* A color means the same thing in every picture and list. */
  --left: light-dark(#16808a, #4cc3cc);
  --right: light-dark(#5f6fb8, #98a6ee);
  --smooth: light-dark(#47805a, #7cc495);
  --corner: light-dark(#5b6270, #a9b1c0);
  --accident: light-dark(#d6331c, #ff7259);
  --flat: light-dark(#a86a00, #f2b440);
  --mismatch: light-dark(#b02f9e, #f088e0);
  --cursor: light-dark(#1560e0, #6ea8ff);
}

.smooth { --tone: var(--smooth); }
.corner { --tone: var(--corner); }
.accident { --tone: var(--accident); }
.flat { --tone: var(--flat); }
.mismatch { --tone: var(--mismatch); }
.left { --tone: var(--left); }
.right { --tone: var(--right); }

html { background: var(--desk); }
body { background: none; font-variant-numeric: tabular-nums; }

.app { display: grid; grid-template-columns: minmax(0, 1fr); gap: 0.75rem; padding: 0.75rem; }
.bench { display: grid; grid-template-columns: minmax(0, 1fr); gap: 0.75rem; }
.notes { display: flex; flex-direction: column; gap: 0.75rem; min-height: 0; }

.panel {
  position: relative;
  min-width: 0;
  overflow: hidden;
  border: 1px solid var(--rule);
  border-radius: 10px;
  background: var(--paper);
}

.unrolled { grid-column: 1 / -1; display: flex; flex-direction: column; min-height: 24rem; }
.unrolled > header { display: flex; flex-wrap: wrap; align-items: center; gap: 0.5rem; padding: 0.5rem 0.5rem 0.9rem; }

.caption {
  position: absolute;
  top: 0.5rem;
  left: 0.5rem;
  z-index: 1;
  margin: 0;
  padding: 0.1rem 0.4rem;
  border-radius: 5px;
  background: color-mix(in srgb, var(--paper) 85%, transparent);
  color: var(--muted-foreground);
  font-size: 0.9rem;
  pointer-events: none;
}

@media (min-width: 640px) {
  .bench { grid-template-columns: minmax(0, 1fr) minmax(17rem, 32%); }
}

/* With room for it, everything that's linked is in sight at once, and only the lists scroll. */
@media (min-width: 1060px) {
  .app {
    grid-template: auto minmax(0, 1fr) / minmax(0, 1fr) clamp(24rem, 25vw, 29rem);
    height: 100dvh;
    min-height: 48rem;
  }

  .app > header { grid-column: 1 / -1; }
  .bench { grid-template-rows: minmax(16rem, 9fr) minmax(24rem, 11fr); }
}
