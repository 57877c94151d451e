# Reviews

## 2027-01-09, after "Let a latecomer join the party"

I drove the built page in Chromium, by keys, mouse and touch. Nobody listened to the sound.

- A player that read only the screen, and kept its own scores, played 416 turns and 10,000 marchers
  on a hand-moved clock, with 18 latecomers, 273 reloads, 42 catches, stops and missed goes. Every
  judgment, catch, opening, order of play and row of the standings was right.
- On the real clock: 22 odd names, double clicks, a stop just as a beat begins, leaving and coming
  back at the cards, full and blocked storage, two tabs, and a party of 200 in round 31.
- The first screen, the briefing, the verdict and the name's dialog in over 170 window sizes, and
  rulings and cards in seven.

### Bugs

1. **A tab that was left behind wipes the party's standings without asking.**
   - Input: in tab A, start a party of Ann and Bo, and let Ann score 1. Open tab B, which pauses A, and
     click "Go on with the party". Bo scores 2, and Cy is added and scores 3. Close B. In A's pause,
     click "Change players or pace".
   - Right: "End this party?" comes first, or the standings stay. README.md says that it "asks first
     if it has two or more players and a finished turn", and this party has finished a round.
   - Seen: no question, and the saved party is gone for good, with every score.
2. **"Go on with the party" is cut off on the smallest sideways phone.**
   - Input: at 568x320 with touch, Christopher and Alexandra each score 1. Reload.
   - Right: the whole button is in view, since README.md promises that of the big button down to
     568x320. This one is how a party gets back in, and "Let's play", which is in view, replaces it.
   - Seen: it runs from 297 to 333 px, so the window's edge cuts through its words. With "Bartholomew
     Featherstonehaugh-Cholmondeley" and "Wilhelmina Wommersley-Mainwaring" after one turn, it's wholly
     out of view, and ends at 362 px. Scrolling reaches it.

### For the owner to decide

README.md allows these, or doesn't rule them out. I saw each one.

1. **Should an older tab overwrite later turns of the same party?** Tab A waits at Ann's first verdict.
   In tab B, Bo scores 2, and Cy is added and scores 3. Close B, and in A pass to Bo and start the
   parade. After a reload, Cy and both scores are gone, and nothing warned of it. That's "the party
   that changed last is kept", but the ticket says that a latecomer outlasts a reload.
2. **Should a tap count in the 0.3 seconds after a pick or a "Resume"?** One that came 0.1 seconds
   after a friend's pick wasn't counted. After a turn's fourth stop, with under 0.3 seconds left, a
   player who tapped was told "You did not stir". A key would have counted.
3. **Are "Mary Ann" and "MaryAnn" one player?** Both get in, though the ticket refuses a name that's the
   same "but for case or spacing". So do "İpek" and "ipek", and "O'Neil" and "O’Neil". A pasted
   zero-width space makes a player with a blank name, or a second "Bo".
4. **Should there be a way to take a latecomer back?** One who's mistyped, or "Di, Ed" typed as on the
   first screen, gets a turn every round until the standings are wiped.
5. **Should the big button keep the focus after a double click on "Add"?** The player is added once,
   but the second click takes the focus away, and Space and Enter then do nothing.
6. **Is a warning enough when the party can't be saved?** With storage full, the verdict warns against
   reloading, and a reload then loses the latecomer, as README.md says.

## 2027-01-09, a second review of the same code

I drove the built page in Chromium, where the review above hadn't, and didn't try its findings again.
Nobody listened to the sound.

- 131 crowded shouts, hands of cards and rulings, third rulings among them, each in 229 window sizes.
- Dark mode, forced colors, reduced motion, and a processor slowed four and six times.
- "Who's playing?" with names that begin alike, accents, other scripts, pasted lists, an input method,
  a held Backspace, and a name that's typed but not entered.
- Two fingers, a long press, double taps on a dialog over the cards, Back into a turn, and records with
  storage full.
- Two turns of 2,000 marchers on a hand-moved clock, with friends shouting and without, and 2,500 random
  keys, taps and reloads on the real one. No right answer was ruled wrong in the long turns. The random
  ones never left the parade stuck, or running behind a dialog.

### Bugs

1. **A turn's last ruling can run off the bottom of a small window.** It's minor, since scrolling reaches
   the rest, and the verdict repeats it.
   - Input: play alone with `Seeds` fixed at 378, as in layout.tests. Get the first two marchers wrong
     and the next 58 right, and then press twice. The button is now "Hear the verdict".
   - Right: README.md says that the big button and "a whole ruling" are in view without scrolling, down
     to 568x320.
   - Seen: at 568x521 the ruling ends at 613 px, so nearly all of the judge's reasons are out of view.
     It ends at 586 px at 600x540, at 564 px at 640x550, and at 546 px at 700x540, which is one of the
     sizes that the tests use. Random parades did the same, by up to 75 px.
   - With friends shouting it's rarer. Take Ann, Bo and Cy, seed 3646 and card 2 each time, two wrong
     and 48 right, and then two presses: at 568x521 the ruling ends at 549 px. In one random parade at
     568x320, the window's edge cut 3 px off the button.

### For the owner to decide

1. **Should the judge wait for the ring on a slow device?** README.md names this gap. At Gallop, a
   marcher was judged up to 0.03 seconds before its ring ran out at full speed, up to 0.09 with the
   processor slowed four times, and up to 0.18 at six. A late beat there lasts under a second.
2. **Should a name tag ever cover its neighbor's?** In nearly square windows, such as 667x640 and
   701x681, the tag at the line can hide the color on the next one, which then reads "n clock in a hat".
   The tags are there for players who can't tell red from green.
3. **Should a color's word keep its color in a high-contrast theme?** With forced colors, "red" on a
   placard is painted yellow, while the marchers keep their own colors.
4. **Should Enter still press after a click on "Sound" or "Pause"?** It presses until then. Afterward it
   switches the sound, or pauses again after "Resume", and the press isn't counted. README.md promises
   only Space and the big button.
