.welcome {
  display: grid;
  grid-template: auto 1fr clamp(9.5rem, 24dvh, 20rem) auto / minmax(0, 1fr);
  min-height: 100dvh;
}

header {
  position: relative;
  padding: 0.9rem 1rem 0.7rem;
  background: var(--ink);
  color: var(--paper);
  text-align: center;
}

header p { margin: 0.3rem 0 0; font-size: 1.1rem; }

.tools { position: absolute; top: 0.4rem; right: 0.4rem; display: flex; }

h1 { margin: 0; font-size: clamp(1.7rem, 4.2vw, 3rem); line-height: 1.25; }

h1 span {
  display: inline-block;
  padding: 0 0.3em;
  border-radius: 0.35em 0.35em 0.35em 0;
  background: var(--gold);
  color: var(--ink);
  rotate: -3deg;
}

.sign-up {
  display: flex;
  flex-wrap: wrap;
  justify-content: center;
  align-items: center;
  gap: 0.7rem 2rem;
  padding: 0.9rem 1rem;
  border-top: 3px solid var(--ink);
  background: var(--paper);
}

.players, .pace { display: grid; gap: 0.25rem; align-self: start; min-width: 0; }
.players { flex: 0 1 27rem; grid-template-columns: minmax(0, 1fr); }
.pace { justify-items: start; }
.start { display: grid; gap: 0.4rem; align-self: start; }
.friends { gap: 0.4rem; min-height: 0; white-space: nowrap; }
label, #pace-label { font: 700 1rem / 1.4 var(--font-heading); }
small { color: var(--muted-foreground); font-size: 0.8rem; }
.record { max-width: 13rem; overflow: hidden; text-overflow: ellipsis; white-space: nowrap; }
.segmented button[aria-pressed="true"] { background: var(--ink); color: white; }

/* A long list scrolls, and starts at its end, where the next name is typed. */
.names {
  display: flex;
  flex-direction: column-reverse;
  max-height: max(6.4rem, 20dvh);
  margin: -4px;
  padding: 4px;
  overflow-y: auto;
}

.names > :global(*) { flex: none; }

/* A kept party takes the demonstration's place. */
.welcome.has-party { grid-template-rows: auto 1fr auto; }

.kept {
  --background: var(--paper);
  display: flex;
  flex-wrap: wrap;
  place-content: center;
  align-items: start;
  gap: 1rem 3rem;
  padding: 1rem;
  background: linear-gradient(#bfe3f2, #eef8f6);
}

.summary { display: grid; flex: 0 1 18rem; gap: 0.6rem; overflow-wrap: anywhere; text-align: center; }
.summary h2, .summary p { margin: 0; }
.summary h2 { font-size: 1.5rem; }
.summary button { margin-bottom: 0.4rem; }
.went-on { color: var(--velvet); font-weight: 700; }

.standings {
  flex: 1 1 18rem;
  min-width: 0;
  max-width: 30rem;
  padding: 0.5rem 1rem;
  border: 3px solid var(--ink);
  border-radius: 1rem;
  background: var(--paper);
}

.standings :global(table) { font-size: 1rem; }
.standings :global(td) { white-space: normal; overflow-wrap: anywhere; }

/* Wide. The controls are in one row at the bottom, and stay there however long the standings are. */
@media (min-height: 521px) and (orientation: landscape) {
  .sign-up { position: sticky; z-index: 2; bottom: 0; }
  .players { flex: 1 1 10rem; max-width: 27rem; }
}

/* Short */
@media (max-height: 520px) and (orientation: landscape) {
  .welcome { grid-template-rows: auto auto 1fr 8rem; }
  .welcome.has-party { grid-template-rows: auto auto 1fr; }
  .has-party header p { display: none; }
  .has-party .sign-up { column-gap: 0.7rem; }
  .has-party .players { flex: 1 1 10rem; max-width: 27rem; }
  .kept { column-gap: 1rem; padding-block: 0.5rem; }
  .summary { gap: 0.3rem; }
  .summary h2 { font-size: 1.1rem; }
  .standings { padding-block: 0; }

  .sign-up {
    grid-row: 2;
    padding-block: 0.5rem;
    border-top: none;
    border-bottom: 3px solid var(--ink);
  }
}

/* Upright */
@media (orientation: portrait) {
  .welcome.has-party { grid-template-rows: auto auto 1fr; }
  .welcome { grid-template-rows: auto auto 1fr 8.5rem; }
  header { padding-inline: 0.8rem; text-align: start; }
  header p { font-size: 0.95rem; }
  h1 { padding-inline-end: 4.5rem; }

  .sign-up {
    grid-row: 2;
    justify-content: space-between;
    column-gap: 0.5rem;
    border-top: none;
    border-bottom: 3px solid var(--ink);
  }

  .players { flex-basis: 100%; }

  /* The switch is wider than the button, and reaches over the free end of the pace's heading. */
  .start { flex: 1 1 7rem; grid-template-columns: minmax(0, 1fr); }
  .friends { justify-self: end; width: max-content; max-width: none; }
  .sign-up .chunky { padding-inline: 0.6rem; }
}
