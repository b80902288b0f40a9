.paste { width: min(52rem, 100vw - 1.5rem); max-width: none; --code-min-height: 16rem; --code-max-height: 16rem; }
.sides { display: grid; grid-template-columns: minmax(0, 1fr); gap: 0.75rem; padding: 0; border: 0; }
.preview { height: 8rem; border: 1px solid var(--rule); border-radius: var(--radius); background: var(--paper); }
.preview svg { display: block; width: 100%; height: 100%; }
path { fill: none; stroke: var(--ink); stroke-linejoin: round; }
.letters { fill: var(--ink); opacity: 0.12; }
.outcome { min-height: 1.5em; }
.mending { display: flex; flex-wrap: wrap; align-items: center; gap: 0.25rem 1rem; }
.mending label { font-weight: 400; }
.mending p { flex: 1 1 20rem; min-height: 1.5em; margin: 0; font-weight: 600; }
footer { display: flex; flex-wrap: wrap; align-items: center; gap: 0.5rem; }
footer small { flex: 1 1 100%; order: -1; }

/* The field gives up the room that the box takes, and two lines are kept so the buttons stay put. */
@media (max-width: 639px) {
  .paste:has(.mending) { --code-min-height: 9rem; --code-max-height: 9rem; }
  .mending p { min-height: 3em; }
}

@media (min-width: 640px) {
  .sides { grid-template-columns: minmax(0, 1fr) 16rem; }
  .preview { height: 16rem; }
  footer small { flex-basis: 8rem; order: 0; }
}
