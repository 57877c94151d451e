.interval {
  display: grid;
  gap: 0.8rem;
  width: min(24rem, 100vw - 1.5rem);
  border: 3px solid var(--ink);
  background: var(--paper);
  color: var(--ink);
}

/* The street is blurred, so that a pause isn't free time to read the placards. */
.interval::backdrop { background: rgb(43 33 64 / 0.6); backdrop-filter: blur(14px); }

.help { width: min(46rem, 100vw - 1.5rem); max-width: none; }
.help .chunky { position: sticky; bottom: 0; }

h2, p, ol, button { margin: 0; }
h2 { color: var(--velvet); font-size: 1.5rem; outline: none; }
ol { display: grid; gap: 0.5rem; padding-inline-start: 1.4rem; }

/* It's at the top, clear of a phone's keyboard. */
.latecomer { margin-block: min(8dvh, 6rem) auto; }
.latecomer form { display: grid; gap: 0.5rem; }
.latecomer label { color: var(--velvet); font: 700 1.5rem var(--font-heading); }
.latecomer footer { justify-content: end; margin: 0; }

/* Its line is always there, so that a refusal doesn't move the buttons. */
#refusal { min-height: 1lh; color: var(--velvet); font-weight: 700; }
