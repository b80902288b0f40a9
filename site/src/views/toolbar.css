.toolbar { display: flex; flex-wrap: wrap; align-items: center; gap: 0.5rem 0.75rem; }

h1 {
  display: flex;
  align-items: center;
  gap: 0.5rem;
  margin: 0 0.75rem 0 0;
  font-size: 1.3rem;
  white-space: nowrap;
}

h1 path { fill: none; stroke: var(--accident); stroke-width: 3; stroke-linecap: round; }
.tools { display: flex; flex-wrap: wrap; gap: 0.15rem; margin-left: auto; }
