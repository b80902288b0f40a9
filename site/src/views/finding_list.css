ul { margin: 0; padding: 0; list-style: none; }
li { margin: 0; }
.tally { display: flex; flex-wrap: wrap; justify-content: space-between; gap: 0 0.5rem; padding: 0.65rem 0.9rem; }
.tally li { display: flex; align-items: center; gap: 0.25rem; color: var(--tone); font-weight: 600; }
.mend-all { display: flex; width: calc(100% - 1.8rem); margin: 0 0.9rem 0.65rem; }

.finding {
  display: flex;
  align-items: center;
  justify-content: start;
  gap: 0.7rem;
  width: 100%;
  padding: 0.4rem 0.9rem;
  border-top: 1px solid var(--rule);
  border-radius: 0;
  text-align: start;
  outline-offset: -2px;
}

.finding:hover, .finding[aria-current="true"] { background: color-mix(in srgb, var(--tone) 9%, transparent); }
.finding[aria-current="true"] { box-shadow: inset 3px 0 var(--tone); }
.finding svg { flex: none; width: 40px; height: 40px; }
.finding path { fill: none; stroke: var(--corner); stroke-linejoin: round; }
.finding circle { fill: var(--tone); stroke: var(--paper); }
.finding b { display: block; color: var(--tone); font-weight: 600; }
.finding small { display: block; color: var(--muted-foreground); font-size: 0.86rem; }

.all-clear { display: flex; gap: 0.6rem; padding: 1rem 0.9rem; border-top: 1px solid var(--rule); }
.all-clear > :global(svg) { flex: none; width: 1.5rem; height: 1.5rem; color: var(--smooth); }
.all-clear p { margin: 0; }
