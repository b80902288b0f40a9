.sliders { display: grid; gap: 1rem; padding: 0.9rem; }
.sliders > button { justify-self: start; }
.slider { display: grid; grid-template-columns: 1fr auto; gap: 0.15rem; }
.slider b, .slider output { font-weight: 600; }
.slider input, .slider small { grid-column: 1 / -1; width: 100%; margin: 0; }
.slider small { color: var(--muted-foreground); }
