/* If a ruling ever outgrows the window, as it might in another font, it covers the road. */
.bench {
  position: sticky;
  z-index: 3;
  bottom: 0;
  display: grid;
  place-content: center;
  justify-items: center;
  gap: 0.7rem;
  min-height: 9.5rem;
  padding: 0.6rem 1rem;
  border-top: 3px solid var(--ink);
  background: var(--paper);
}

h2, p { margin: 0; }

.notice { display: flex; align-items: center; gap: 1.5rem; max-width: 66rem; }
.words { display: grid; gap: 0.2rem; min-width: 0; font-size: 1.1rem; line-height: 1.35; }
.words h2 { color: var(--velvet); font-size: 1.55rem; overflow-wrap: anywhere; }
.notice:not(.court) h2 { display: -webkit-box; -webkit-box-orient: vertical; -webkit-line-clamp: 4; overflow: hidden; }
.notice button { flex: none; }

.judge { flex: none; width: 8rem; border-bottom: 8px solid #a8623c; }
.finding { font-weight: 700; }
.grounds { font-family: var(--font-heading); font-size: 0.95em; font-style: italic; }

.catch { color: var(--friend); font-weight: 800; white-space: nowrap; }

.catch span {
  display: inline-block;
  max-width: min(20em, 40vw);
  overflow: hidden;
  text-overflow: ellipsis;
  vertical-align: bottom;
}

.bench .press {
  width: min(30rem, 100vw - 2rem);
  height: 5.2rem;
  border-radius: 2.6rem;
  font-size: 2.2rem;
  letter-spacing: 0.12em;
  text-transform: uppercase;
  touch-action: none;
  user-select: none;
}

.hint { font-size: 0.9rem; }

@media (hover: none) { .hint { display: none; } }

/* Short */
@media (max-height: 520px) and (orientation: landscape) {
  .bench { min-height: 6rem; padding-block: 0.3rem; }
  .bench .press { height: 4.2rem; }
  .hint { display: none; }
}

/* Shortest */
@media (max-height: 380px) and (orientation: landscape) {
  .bench { min-height: 4.8rem; padding: 0.15rem 0.9rem 0.15rem 0.6rem; }
  .notice { gap: 0.8rem; }
  .bench .press { height: 3.3rem; }
}

/* Upright */
@media (orientation: portrait) {
  .bench { min-height: 12rem; padding: 0.5rem 0.8rem 0.8rem; }
  .notice { flex-wrap: wrap; gap: 0.5rem 0.7rem; }
  .notice button { width: 100%; }
  .words { flex: 1; font-size: 0.92rem; line-height: 1.25; }
  .words h2 { font-size: 1.1rem; }
  .judge { width: 3.8rem; border-bottom-width: 4px; }
  .bench .press { height: 8rem; }
}

/* Short upright */
@media (max-height: 600px) and (orientation: portrait) {
  .bench { padding-block: 0.3rem 0.6rem; }
}

/* Small ruling */
@media (max-height: 520px) and (orientation: landscape), (max-width: 700px) and (orientation: landscape) {
  .words { font-size: 0.9rem; line-height: 1.2; }
  .words h2 { font-size: 1.1rem; }
  .judge { width: 5rem; border-bottom-width: 4px; }
  .court { gap: 0.8rem; }
  .court .chunky { max-width: 7.5rem; height: auto; padding-inline: 0.5rem; font-size: 1.05rem; white-space: normal; }
}

/* The next three only name the bench for what its ruling needs. The two blocks after them do the
   work, for a bench of that name and of any width. */

/* Slim ruling. The simulated browser can't read a ratio, so the first condition, which its sideways
   window fails, saves it from handing every test of a friend's ruling over to Chromium. */
@media (orientation: portrait) and (12 / 25 <= aspect-ratio <= 3 / 5) {
  .bench:has(.among-friends) { container: no-judge / inline-size; }
}

/* Tight ruling */
@media (max-height: 380px) and (orientation: landscape), (max-height: 600px) and (orientation: portrait) {
  .bench { container: no-judge one-paragraph / inline-size; }
}

/* Tight ruling, when friends shout */
@media (max-width: 800px) and (max-height: 680px) {
  .bench:has(.among-friends) { container: no-judge one-paragraph / inline-size; }
}

@container no-judge (min-width: 0) {
  .judge { display: none; }
}

@container one-paragraph (min-width: 0) {
  .court .words { display: block; }
  .court h2, .court p { display: inline; margin-inline-end: 0.3em; }
  .court h2 { font-size: 1em; }
}
