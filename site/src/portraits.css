.portrait {
  display: block;
  width: 100%;
  fill: none;
  stroke: var(--ink);
  stroke-width: 2.8;
  stroke-linecap: round;
  stroke-linejoin: round;
}

.eyes { stroke-width: 5.5; }
.mouth { fill: var(--velvet); }
.chain { stroke: var(--gold); stroke-width: 6; stroke-dasharray: 0 7; }
.gold { fill: var(--gold); }
.dark { fill: #40364f; }
.white { fill: white; }
.auburn { fill: #a8623c; }
.khaki { fill: #bfb287; }
.straw { fill: #ead299; }
.plum { fill: #b583ad; }

@media (prefers-reduced-motion: no-preference) {
  .gavel { transform-origin: 52px 48px; animation: bang 220ms ease-in 3; }
}

@keyframes bang { 40% { rotate: -22deg; } 90% { rotate: 10deg; } }
