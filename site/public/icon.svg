<svg xmlns="http://www.w3.org/2000/svg" viewBox="0 -8 42 42"><path d="M39 21H12A9 9 0 1 1 21 12a5 5 0 0 1-9 3" fill="none" stroke="#d6331c" stroke-width="4" stroke-linecap="round"/></svg>
