.drawing { display: flex; flex-direction: column; min-height: 16rem; container-type: inline-size; }

.wall { display: flex; align-items: center; gap: 0.4rem; padding: 0.5rem 0.9rem 0; color: var(--muted-foreground); font-size: 0.9rem; font-weight: 400; }
.wall input { width: 3.6rem; min-height: 0; height: 1.8rem; padding: 0 0.3rem; color: var(--ink); text-align: center; }
.wall input:invalid { border-color: var(--accident); }

.legend { display: flex; flex-wrap: wrap; gap: 0 1rem; margin: 0; padding: 0 0.9rem 0.6rem; color: var(--muted-foreground); font-size: 0.85rem; }
.legend li { display: flex; align-items: center; gap: 0.35rem; margin: 0; }
.legend li::before { content: ""; width: 0.75rem; height: 0.75rem; border: 2px solid var(--tone); border-radius: 50%; }

.hint { position: absolute; top: 0.7rem; right: 0.9rem; margin: 0; color: var(--muted-foreground); font-size: 0.9rem; }

.stage { flex: 1 1 0; width: 100%; min-height: 0; cursor: crosshair; }
@container (max-width: 32rem) {
  .hint { display: none; }
}

.letters { fill: var(--ink); }
.strokes { fill: none; stroke: var(--ink); stroke-width: 6; stroke-linecap: round; stroke-linejoin: round; }
.ring { fill: var(--tone); fill-opacity: 0.25; stroke: var(--tone); vector-effect: non-scaling-stroke; }
.lens rect { fill: var(--cursor); fill-opacity: 0.07; stroke: var(--cursor); stroke-width: 1.5px; vector-effect: non-scaling-stroke; }
.lens circle { fill: var(--cursor); stroke: var(--paper); stroke-width: 1.5; }
.start { fill: var(--left); stroke: var(--paper); stroke-width: 2; stroke-linejoin: round; }
