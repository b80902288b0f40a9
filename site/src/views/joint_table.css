.joint-table { max-height: 100%; border: 0; border-radius: 0; --background: var(--paper); }
.joint-table :global(td), .joint-table :global(th) { padding-inline: 0.7rem; }
span { white-space: nowrap; }
