.help { width: min(48rem, 100vw - 1.5rem); max-width: none; }
.halves { display: grid; grid-template-columns: repeat(auto-fit, minmax(17rem, 1fr)); gap: 1rem 2.5rem; }
h2 { margin: 0 0 0.75rem; font-size: 1.25rem; outline: none; }
p { margin: 0 0 0.9rem; }
b { color: var(--tone); }
