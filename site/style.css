@import "stet/look";

@palette { color: #7a2048; gray: warm }

:root {
  --ink: #2b2140;
  --paper: #fffaf0;
  --velvet: #7a2048;
  --gold: #ffcf56;
  --friend: #5b34b8;
  --font-size: 1rem;
  --radius: 10px;
  --font-heading: Rockwell, "Roboto Slab", Georgia, "DejaVu Serif", serif;
}

/* The layouts

   There's no time to scroll during a parade, so the type, and everything that's measured in it, is
   scaled to the window. Below 13px it couldn't be read, so a smaller window leaves things out.

   A window is sideways if it's wider than it's tall, and otherwise it's upright. It gets one of
   these layouts. Sizes are in pixels, and "up to" includes the limit.

   Wide           Sideways, over 520 high. The placards stand in a row, above the road.
   Short          Sideways, up to 520 high, as on a phone. The header, the road, the bench and the
                  verdict are lower, and the first screen has its controls above the parade.
   Shortest       Sideways, up to 380 high. It's Short with the margins pared, and no judge.
   Upright        There's no room for a row, so the placards and the cards are lists. A turn has no
                  title, and the first screen has its controls above the parade.
   Short upright  Upright, up to 600 high. It's Upright with a lower header, bench and cards.

   Some parts run out of room before the rest of their layout does, so they have limits of their
   own. A window gets each of these that it meets, on top of its layout.

   Boards only    Sideways, up to 560 high or up to 700x620. Seven placards need the height, the
                  more so as their words wrap, so the spectators aren't drawn.
   Small ruling   Short, or sideways and up to 700 wide. The ruling has smaller type.
   Slim ruling    When friends shout, upright from 12:25 to 3:5. The type grows with the window, so
                  this shape is tight at any size, and the ruling has no judge.
   Tight ruling   Shortest or Short upright. The ruling is one paragraph, with no judge. When
                  friends shout, their names and a catch take room too, so it's also up to 800x680.
   Thin cards     Up to 600 high. The cards have thinner edges.
   Narrow         Up to 700 wide. The player's name takes the title's place, and standings with
                  catches have less padding.
   Too small      Up to 567x567, which the game isn't laid out for. A placard may break a word.

   A media query can't be given a name, so each sheet in src/ repeats the limits under these names.
   The windows that they're tested in are in src/windows.tests. */
html { font-size: max(13px, min(1.4vw, 2.15vh)); }

/* Upright */
@media (orientation: portrait) {
  html { font-size: max(13px, min(4.1vw, 2.15vh)); }
}

.coat-red { --coat: #e5383b; }
.coat-blue { --coat: #2f7de1; }
.coat-yellow { --coat: #ffd21f; }
.coat-green { --coat: #35b261; }

body { background: var(--paper); }

main { overflow-x: clip; color: var(--ink); }

h1, h2, h3 { font-family: var(--font-heading); font-weight: 700; }

button.chunky {
  min-height: 2.8rem;
  padding: 0.4rem 1.5rem;
  border: 3px solid var(--ink);
  border-radius: 0.9rem;
  background: var(--gold);
  box-shadow: 0 5px 0 var(--ink);
  color: var(--ink);
  font: 700 1.15rem var(--font-heading);
  outline-offset: 6px;
  touch-action: manipulation;
}

button.chunky:hover { background: #ffda7a; }
button.chunky:active { box-shadow: 0 1px 0 var(--ink); translate: 0 4px; }
button.chunky:disabled { opacity: 0.4; }
