/* Its height is steady, so the list below stays put as one row after another is chosen. */
.inspector { display: flex; flex: none; flex-direction: column; gap: 0.6rem; min-height: 14.6rem; padding: 0.75rem 0.9rem; }
header { display: flex; flex-wrap: wrap; align-items: baseline; gap: 0 0.6rem; padding-right: 3.8rem; }
h2 { margin: 0; font-size: 1.25rem; }
.steps { position: absolute; top: 0.55rem; right: 0.4rem; display: flex; }
.verdict { color: var(--tone); font-weight: 600; white-space: nowrap; }
.verdict > :global(svg) { margin-right: 0.2rem; }
.explanation { flex: 1; margin: 0; line-height: 1.4; }
.offer { display: flex; align-items: center; gap: 0.6rem; margin-top: 0.4rem; }
.offer button { flex: none; }
.offer span { color: var(--muted-foreground); font-size: 0.86rem; line-height: 1.2; }

dl { display: flex; flex-wrap: wrap; justify-content: space-between; gap: 0.25rem 0.6rem; margin: 0; }
dl > div { display: block; }
dt { color: var(--muted-foreground); font-size: 0.8rem; font-weight: 400; }
dd { margin: 0; font-size: 0.92rem; font-weight: 600; white-space: nowrap; }

.segmented { display: flex; flex: 1; }
.choices { display: flex; align-items: center; gap: 0.5rem; }
.choices span { color: var(--muted-foreground); font-size: 0.8rem; white-space: nowrap; }
.segmented button { flex: 1; padding-inline: 0.3rem; }
