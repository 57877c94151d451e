button { width: 2.3rem; min-width: 0; background: none; color: var(--paper); }
button:hover { background: rgb(255 255 255 / 0.18); }
button:focus-visible { outline-color: var(--gold); }
button :global(svg) { width: 1.3rem; height: 1.3rem; }
