.verdict {
  display: grid;
  grid-template-columns: minmax(0, 28rem) minmax(0, 36rem);
  place-content: center;
  gap: 1.5rem;
  min-height: 100dvh;
  padding: 1.5rem;
  background: repeating-conic-gradient(from 0deg at 40% 30%, var(--velvet) 0 7.5deg, #6c1b40 0 15deg);
}

h1, h2, p { margin: 0; }
h1, h2 { overflow-wrap: anywhere; text-align: center; }
h1 { font-size: clamp(1.5rem, 3vw, 2.2rem); }
h1 strong { padding: 0 0.3em; border-radius: 0.3em; background: var(--gold); }
h2 { font-size: 1.35rem; }
h3 { margin: 0.6rem 0 0; color: var(--velvet); font-size: 1.05rem; }

.scroll {
  --background: var(--paper);
  display: grid;
  align-content: center;
  grid-template-columns: minmax(0, 1fr);
  gap: 0.7rem;
  padding: 1.5rem;
  border: 3px solid var(--ink);
  border-radius: 1rem;
  background: var(--paper);
  box-shadow: 8px 8px 0 var(--ink);
}

.judge {
  display: grid;
  grid-template: minmax(0, 1fr) / minmax(0, 1fr);
  width: 11rem;
  min-height: 0;
  margin-inline: auto;
  border-bottom: 8px solid #a8623c;
}

.judge :global(svg) { height: 100%; }

.honor { text-align: center; }

.honor em {
  display: block;
  color: var(--velvet);
  font: italic 700 1.5rem / 1.3 var(--font-heading);
}

.rosette {
  align-self: center;
  padding: 0.15rem 1rem;
  border: 2px solid var(--ink);
  border-radius: 1rem;
  background: var(--gold);
  font-weight: 800;
  rotate: -2deg;
}

ol { margin: 0; padding: 0; list-style: none; }

li {
  display: flex;
  align-items: center;
  gap: 1rem;
  margin: 0;
  padding: 0.4rem 0;
  border-top: 2px dotted #d5c094;
  font-size: 0.95rem;
  line-height: 1.35;
}

.catch { color: var(--friend); overflow-wrap: anywhere; }
.accused { flex: none; width: 3.6rem; }

/* The buttons stay in view however long the standings are, and the judge shrinks to make room. */
.honors {
  display: flex;
  flex-direction: column;
  justify-content: safe center;
  gap: 1rem;
  max-height: calc(100dvh - 3rem);
}

.honors > :not(.judge) { flex: none; }
h1, .chunky span { display: -webkit-box; -webkit-box-orient: vertical; -webkit-line-clamp: 4; overflow: hidden; }

.scroll :global(table) { font-size: 1rem; }
.scroll :global(td) { white-space: normal; overflow-wrap: anywhere; }
.chunky { height: auto; margin-top: 0.5rem; overflow-wrap: anywhere; white-space: normal; }
.changes { display: flex; flex-wrap: wrap; justify-content: center; gap: 0.5rem 1.5rem; }

/* Short */
@media (max-height: 520px) and (orientation: landscape) {
  .verdict { align-items: start; padding: 0.8rem 1.3rem 1.3rem 0.8rem; }
  .scroll { gap: 0.5rem; padding: 1rem; }
  .judge { width: 5rem; border-bottom-width: 4px; }
  .honors { gap: 0.3rem; max-height: calc(100dvh - 2.1rem); padding: 0.6rem; }
  h1, .honor em { font-size: clamp(1.15rem, 4.6dvh, 1.5rem); }
  .honor { font-size: 0.9rem; }
  .honors .chunky { margin-block: 0.4rem 0.6rem; padding-inline: 0.5rem; font-size: 1rem; }
}

/* Shortest */
@media (max-height: 380px) and (orientation: landscape) {
  .judge { display: none; }
  .honors { max-height: none; }
}

/* Upright */
@media (orientation: portrait) {
  .verdict { grid-template-columns: minmax(0, 34rem); padding: 0.8rem 1.1rem 1.3rem 0.8rem; }
  .scroll { padding: 1rem; }
  .judge { width: 6.5rem; }
}
