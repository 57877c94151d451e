@import "stet/look";

@palette { color: #7a2048; gray: warm }

:root {
  --ink: #2b2140;
  --paper: #fffaf0;
  --velvet: #7a2048;
  --gold: #ffcf56;
  --friend: #5b34b8;
  --font-size: 1rem;
  --radius: 10px;
  --font-heading: Rockwell, "Roboto Slab", Georgia, "DejaVu Serif", serif;
}

/* There's no time to scroll during a parade, so the whole street is scaled to fit the window. */
html { font-size: max(13px, min(1.4vw, 2.15vh)); }

@media (orientation: portrait) {
  html { font-size: max(13px, min(4.1vw, 2.15vh)); }
}

.coat-red { --coat: #e5383b; }
.coat-blue { --coat: #2f7de1; }
.coat-yellow { --coat: #ffd21f; }
.coat-green { --coat: #35b261; }

body { background: var(--paper); }

main { overflow-x: clip; color: var(--ink); }

h1, h2, h3 { font-family: var(--font-heading); font-weight: 700; }

button.chunky {
  min-height: 2.8rem;
  padding: 0.4rem 1.5rem;
  border: 3px solid var(--ink);
  border-radius: 0.9rem;
  background: var(--gold);
  box-shadow: 0 5px 0 var(--ink);
  color: var(--ink);
  font: 700 1.15rem var(--font-heading);
  outline-offset: 6px;
  touch-action: manipulation;
}

button.chunky:hover { background: #ffda7a; }
button.chunky:active { box-shadow: 0 1px 0 var(--ink); translate: 0 4px; }
button.chunky:disabled { opacity: 0.4; }
