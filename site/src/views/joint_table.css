.joint-table { max-height: 100%; border: 0; border-radius: 0; --background: var(--paper); }
span { white-space: nowrap; }
