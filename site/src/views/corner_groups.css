.none { margin: 0; padding: 1rem 0.9rem; }
.group { padding: 0.75rem 0.9rem; border-bottom: 1px solid var(--rule); }
h3 { margin: 0; font-family: inherit; font-size: 1rem; }
h3 small, p { color: var(--muted-foreground); font-size: 0.86rem; font-weight: 400; }
p { margin: 0 0 0.5rem; }
.corners { display: flex; flex-wrap: wrap; gap: 0.25rem; }

button {
  display: flex;
  align-items: center;
  gap: 0.3rem;
  width: auto;
  padding: 0.25rem;
  border: 1px solid var(--rule);
  border-radius: 6px;
  color: var(--tone, var(--corner));
  font-size: 0.86rem;
  font-weight: 600;
}

button.mismatch { padding-right: 0.5rem; border-color: var(--tone); }
button:hover, button[aria-current="true"] { background: color-mix(in srgb, currentcolor 15%, transparent); }
svg { width: 22px; height: 22px; }
path { fill: none; stroke: currentcolor; stroke-width: 1.6; }
.usual { stroke: var(--corner); stroke-width: 0.8; }
