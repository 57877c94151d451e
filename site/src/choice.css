/* It hangs where a shout would, and grows with the sky that's free. */
.chooser {
  position: absolute;
  inset: 0;
  display: flex;
  justify-content: center;
  align-items: center;
  gap: 0.5rem;
  padding-inline: 0.5rem;
  container-type: size;
}

/* A long name is set smaller, before any of it is cut off. */
h2, .countdown {
  --fitted: max(1.1rem, 100cqw / (9 + var(--letters) * 0.7));
  margin: 0;
  border: 0.06em solid var(--ink);
  font: 700 min(62cqh, var(--fitted), 5rem) / 1.3 var(--font-heading);
}

h2 {
  padding-inline: 0.45em;
  border-radius: 0.4em;
  background: var(--friend);
  color: white;
  white-space: nowrap;
}

.who {
  display: inline-block;
  max-width: calc(100cqw - 8.4em);
  overflow: hidden;
  text-overflow: ellipsis;
  vertical-align: bottom;
}

.countdown {
  flex: none;
  width: 1.42em;
  border-radius: 50%;
  background: var(--gold);
  text-align: center;
}

.hand { display: flex; justify-content: center; gap: 1rem; width: min(72rem, 100vw - 2rem); }

.hand .choice {
  display: flex;
  flex: 0 1 24rem;
  justify-content: start;
  gap: 0.6em;
  min-width: 0;
  height: auto;
  min-height: 6.5rem;
  padding: 0.2em 0.6em;
  background: white;
  font-size: min(1.45rem, 2.2vw);
  line-height: 1.15;
  text-align: start;
  white-space: normal;
}

.hand .choice:hover { background: #f3eeff; }

.numeral {
  flex: none;
  width: 1.6em;
  border-radius: 50%;
  background: var(--friend);
  color: white;
  line-height: 1.6;
  text-align: center;
}

/* Short */
@media (max-height: 520px) and (orientation: landscape) {
  .hand { gap: 0.4rem; width: calc(100vw - 1.5rem); padding-bottom: 3px; }
  .hand .choice { gap: 0.4em; min-height: 3.8rem; padding-inline: 0.4em; font-size: 1rem; }
}

/* Upright */
@media (orientation: portrait) {
  .hand { flex-direction: column; gap: 0.6rem; width: min(34rem, 100vw - 1.6rem); }
  .hand .choice { flex: none; min-height: 3.3rem; font-size: 1.1rem; }
}

/* Short upright */
@media (max-height: 600px) and (orientation: portrait) {
  .hand { gap: 0.5rem; }
  .hand .choice { min-height: 2.9rem; font-size: 1rem; }
}

/* Thin cards */
@media (max-height: 600px) {
  .hand .choice { border-width: 2px; box-shadow: 0 3px 0 var(--ink); }
}
