.mend-all { width: min(28rem, 100vw - 1.5rem); }
.allowance { display: flex; flex-wrap: wrap; align-items: center; gap: 0.4rem; font-weight: 400; }
.allowance input { width: 4.2rem; text-align: center; }
.allowance input:invalid { border-color: var(--accident); }

/* There's room for two lines, so the buttons stay put as she types. */
.outcome { min-height: 3em; font-weight: 600; }
