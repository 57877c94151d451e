.stands {
  position: relative;
  display: grid;
  grid-template: minmax(4.2rem, 1fr) minmax(11.5rem, auto) auto / minmax(0, 1fr);
  background: linear-gradient(#bfe3f2, #eef8f6);
}

p { margin: 0; }

.calls { position: relative; z-index: 2; display: grid; place-items: center; }

.bubble {
  position: absolute;
  bottom: min(1rem, 50% - 1.9rem);
  display: flex;
  align-items: center;
  gap: 0.6rem;
  max-width: calc(100% - 1rem);
  padding: 0.15rem 1.4rem 0.15rem 0.8rem;
  border: 3px solid var(--ink);
  border-radius: 1.2rem;
  background: var(--paper);
  box-shadow: 4px 4px 0 var(--ink);
  font: 700 1.15rem / 1.1 var(--font-heading);
}

.bubble small { display: block; font: 600 0.85rem / 1.4 var(--font-sans); }
.shout { background: var(--gold); font-size: clamp(1.1rem, 2.6vw, 2rem); rotate: -1.5deg; }
.face { flex: none; width: 2.6rem; }

.placards {
  position: relative;
  display: flex;
  justify-content: center;
  align-items: end;
  margin: 0;
  padding: 0 0.5rem;
  list-style: none;
}

.placard { position: relative; flex: 0 1 13rem; min-width: 0; margin: 0; padding-inline: 0.3rem; }

/* This is the stick that the board is nailed to. */
.placard::before {
  content: "";
  position: absolute;
  inset: 2rem auto 0 calc(50% + 1.5rem);
  width: 9px;
  border: 2px solid var(--ink);
  background: #c99a66;
}

.board {
  position: relative;
  display: flex;
  flex-direction: column;
  gap: 0.3rem;
  min-height: 6.4rem;
  padding: 0.55rem 0.4rem 0.4rem;
  border: 3px solid var(--ink);
  border-radius: 0.5rem;
  background: white;
  overflow-wrap: normal; /* A word that doesn't fit then spills, which a test can see. */
  text-align: center;
  rotate: -1deg;
}

.placard:nth-child(even) .board { rotate: 1.2deg; }

.subject { margin-block: auto; font: 700 clamp(0.85rem, 1.4vw, 1.25rem) / 1.2 var(--font-heading); }

mark {
  padding-inline: 0.2em;
  border-radius: 0.25em;
  background: color-mix(in oklab, var(--coat) 85%, black);
  color: white;
}

mark.coat-yellow { background: var(--coat); color: var(--ink); }
mark.coat-green { background: #1b8040; }

.effect {
  padding: 0.15rem 0.3rem;
  border: 2px solid var(--ink);
  border-radius: 0.3rem;
  font-size: clamp(0.68rem, 1vw, 0.95rem);
  font-weight: 800;
  text-transform: uppercase;
}

.effect-keep_still { border-style: dashed; }
.effect-once, .effect-twice { background: var(--ink); color: white; }
.effect-twice { background: var(--velvet); }
.effect-double { background: #dccdf7; }
.effect-once::before { content: "● " / ""; }
.effect-twice::before { content: "●● " / ""; }
.effect-double::before { content: "×2 " / ""; }

.friend {
  overflow: hidden;
  color: var(--friend);
  font-size: 0.95rem;
  font-weight: 800;
  line-height: 1.15;
  text-overflow: ellipsis;
  white-space: nowrap;
}

/* A tag has room of its own on the board, so that it can't cover words or stray onto another. */
.note {
  order: -1;
  align-self: center;
  padding: 0.1em 0.5rem;
  border: 2px solid var(--ink);
  border-radius: 0.7rem;
  background: var(--tag, var(--paper));
  font-size: 0.75rem;
  font-weight: 800;
  line-height: 1.1;
  text-align: center;
}

.is-arriving { --tag: var(--gold); }
.is-upheld { --tag: #0b6b78; }
.is-upheld .note { color: white; }
.is-arriving .board, .is-upheld .board { box-shadow: 0 0 0 var(--halo, 5px) var(--tag); }
.is-leaving .board { border-style: dashed; background: #ece8e2; }
.is-overruled .subject, .is-overruled .effect { text-decoration: line-through 2px; opacity: 0.6; }

.holder { position: relative; width: 3.7rem; margin: 0 auto; }

.owner {
  position: absolute;
  z-index: 1;
  inset: 100% 0 auto;
  color: white;
  font-size: 0.75rem;
  font-weight: 700;
  line-height: 1.5rem;
  text-align: center;
  white-space: nowrap;
}

/* The barrier that the crowd stands behind. The owners' names hang on its top rail. */
.banner {
  position: relative;
  display: flex;
  justify-content: space-between;
  padding: 1.5rem 0.8rem 0;
  border-bottom: 3px solid var(--ink);
  background: linear-gradient(var(--velvet) 1.5rem, var(--paper) 0);
  font-size: 0.7rem;
  font-weight: 800;
  letter-spacing: 0.08em;
  line-height: 1.2rem;
  text-transform: uppercase;
}

.banner span:first-child::before { content: "← " / ""; }
.banner span:last-child::after { content: " →" / ""; }

/* Upright. The newest placard is nearest to the road. */
@media (orientation: portrait) {
  .stands { --halo: 2px; grid-template-rows: minmax(3.6rem, 1fr) auto auto; }

  .placards {
    flex-direction: column;
    justify-content: end;
    align-items: stretch;
    gap: 3px;
    padding-bottom: 0.3rem;
  }

  .placard {
    display: flex;
    flex: none;
    flex-direction: row-reverse;
    align-items: center;
    gap: 0.3rem;
    padding: 0;
  }

  .placard::before { display: none; }

  .board, .placard:nth-child(even) .board {
    flex: 1;
    flex-direction: row;
    align-items: center;
    min-height: 2.1rem;
    padding: 0.1rem 0.25rem 0.1rem 0.5rem;
    border-width: 2px;
    rotate: none;
    text-align: left;
  }

  .subject { flex: 1; order: -2; font-size: 0.9rem; line-height: 1.1; }
  .effect { font-size: 0.7rem; white-space: nowrap; }

  /* A friend's name goes under the effect, where it takes no width from the subject. */
  .board:has(.friend) { display: grid; grid-template-columns: 1fr auto auto; row-gap: 0; }
  .board:has(.friend) :is(.subject, .note) { grid-row: 1 / 3; }
  .board:has(.friend) .effect { grid-area: 1 / 3; padding-block: 0; line-height: 1.1; }
  .friend { grid-area: 2 / 3; width: 0; min-width: 100%; font-size: 0.8rem; line-height: 1.1; text-align: center; }

  .holder { width: 1.7rem; margin: 0; }
  .owner { inset: auto; width: 1px; height: 1px; overflow: hidden; clip-path: inset(50%); }
  .note { max-width: 4.6rem; padding-inline: 0.3rem; border-width: 1px; font-size: 0.7rem; }
  .bubble { bottom: clamp(0.5rem, 50% - 1.9rem, 1rem); padding-inline: 0.5rem 0.8rem; border-width: 2px; font-size: 1rem; }
  .face { width: 1.9rem; }
  .banner { justify-content: center; padding-top: 0; background: var(--velvet); color: white; }
  .banner span:first-child { display: none; }
  .banner span:last-child::after { content: " ↓" / ""; }
}

/* Boards only */
@media (max-height: 560px) and (orientation: landscape), (max-width: 700px) and (max-height: 620px) and (orientation: landscape) {
  .stands { --halo: 2px; grid-template-rows: minmax(2.8rem, 1fr) auto auto; }
  .placard { padding: 0 0.15rem 0.3rem; }
  .placard::before, .holder, .owner { display: none; }
  .board { gap: 0.15rem; min-height: 5rem; padding: 0.2rem; border-width: 2px; }
  .subject { line-height: 1.1; }
  .note { padding-inline: 0.3rem; border-width: 1px; font-size: 0.7rem; }
  .effect { padding-inline: 0; line-height: 1.1; }
  .effect::before { display: none; }
  .friend { font-size: 0.8rem; line-height: 1.1; }
  .banner { padding-top: 0; background: var(--velvet); color: white; }
  .bubble { bottom: 0.4rem; border-width: 2px; font-size: 1.1rem; }
  .bubble small { display: inline; margin-inline-start: 0.6em; }
  .face { width: 1.5rem; }
}

/* Shortest, which pares “Boards only” further, and so comes after it */
@media (max-height: 380px) and (orientation: landscape) {
  .stands { grid-template-rows: minmax(2.3rem, 1fr) auto auto; }
  .placards { padding-inline: 0.15rem; }
  .bubble { padding-block: 0; box-shadow: none; font-size: 1rem; rotate: none; }
  .banner { border-bottom: none; line-height: 1rem; }
}

/* Too small. A broken word beats a spilled one. */
@media (max-width: 567px) and (max-height: 567px) {
  .board { overflow-wrap: break-word; }
}

@media (prefers-reduced-motion: no-preference) {
  .bubble { animation: burst 260ms cubic-bezier(0.2, 1.6, 0.5, 1); }
  .is-arriving { animation: raise 320ms ease-out; }

  .is-leaving .holder {
    animation: wave 300ms ease-in-out infinite alternate;
    transform-origin: bottom;
  }
}

@keyframes burst { from { scale: 0.4; } }
@keyframes raise { from { translate: 0 3rem; opacity: 0; } }
@keyframes wave { from { rotate: -7deg; } to { rotate: 7deg; } }
