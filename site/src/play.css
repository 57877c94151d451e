/* The road gives up some of its height when the placards and a ruling need it. */
.play {
  --road: clamp(9.5rem, 27dvh, 22rem);
  --least-road: 3rem;
  display: grid;
  grid-template: min-content minmax(min-content, 1fr) minmax(var(--least-road), var(--road)) min-content / minmax(0, 1fr);
  height: 100dvh;
}

header {
  display: flex;
  align-items: center;
  gap: 1.2rem;
  min-height: 3rem;
  padding: 0 1rem;
  background: var(--ink);
  color: var(--paper);
}

h1, p { margin: 0; white-space: nowrap; }

h1 { margin-inline-end: auto; color: var(--gold); font-size: 1.15rem; }

.player { min-width: 0; overflow: hidden; font-weight: 700; text-overflow: ellipsis; }

.score strong {
  display: inline-block;
  min-width: 2ch;
  font: 700 1.6rem var(--font-heading);
  vertical-align: -0.15em;
}

.tools { display: flex; margin-inline-start: auto; }

.gavels { display: flex; gap: 0.3rem; }

.gavels span {
  display: grid;
  place-items: center;
  width: 1.8rem;
  height: 1.8rem;
  border: 2px dashed currentColor;
  border-radius: 50%;
  opacity: 0.45;
}

.gavels .used { border: none; background: var(--gold); color: var(--ink); opacity: 1; }

/* Short */
@media (max-height: 520px) and (orientation: landscape) {
  .play { --road: 8rem; }
  header { min-height: 2.5rem; }
}

/* Upright */
@media (orientation: portrait) {
  .play { --road: clamp(8.5rem, 20dvh, 16rem); --least-road: 3.6rem; }
  header { gap: 0.5rem; padding-inline: 0.6rem; }
  h1 { position: absolute; width: 1px; overflow: hidden; clip-path: inset(50%); }
}

/* Short upright */
@media (max-height: 600px) and (orientation: portrait) {
  header { min-height: 2.5rem; }
}

/* Narrow */
@media (max-width: 700px) {
  h1:has(+ .player) { position: absolute; width: 1px; overflow: hidden; clip-path: inset(50%); }
}
