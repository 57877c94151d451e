.figure {
  display: block;
  width: 100%;
  max-width: none;
  overflow: visible;
  fill: none;
  stroke: var(--ink);
  stroke-width: 3;
  stroke-linecap: round;
  stroke-linejoin: round;
}

.coat { fill: var(--coat); }
.shade { fill: color-mix(in oklab, var(--coat) 62%, white); }
.cream { fill: var(--paper); }
.beak { fill: #f2c9a0; }
.felt { fill: var(--ink); }
.thin { stroke-width: 2; }
.dot { fill: var(--ink); stroke: none; }
.shadow { fill: var(--ink); stroke: none; opacity: 0.14; }
.leg { stroke-width: 4.5; }

/* The road sets --stride to the length of a step, and --marching to "running" or "paused". */
@media (prefers-reduced-motion: no-preference) {
  .leg, .body {
    animation: var(--stride, 0s) ease-in-out infinite alternate var(--marching, paused);
  }

  .leg { animation-name: lift; }
  .leg.hind { animation-direction: alternate-reverse; }
  .body { animation-name: sway; }
}

@keyframes lift { 40% { translate: 0 0; } to { translate: -3px -8px; } }
@keyframes sway { from { rotate: -2.5deg; } to { rotate: 2.5deg; } }
