# Reviews

## 2027-01-09, after "Let a latecomer join the party"

I drove the built page in Chromium, by keys, mouse and touch. Nobody listened to the sound.

- A player that read only the screen, and kept its own scores, played 416 turns and 10,000 marchers
  on a hand-moved clock, with 18 latecomers, 273 reloads, 42 catches, stops and missed goes. Every
  judgment, catch, opening, order of play and row of the standings was right.
- On the real clock: 22 odd names, double clicks, a stop just as a beat begins, leaving and coming
  back at the cards, full and blocked storage, two tabs, and a party of 200 in round 31.
- The first screen, the briefing, the verdict and the name's dialog in over 170 window sizes, and
  rulings and cards in seven.

### Bugs

1. **A tab that was left behind wipes the party's standings without asking.**
   - Input: in tab A, start a party of Ann and Bo, and let Ann score 1. Open tab B, which pauses A, and
     click "Go on with the party". Bo scores 2, and Cy is added and scores 3. Close B. In A's pause,
     click "Change players or pace".
   - Right: "End this party?" comes first, or the standings stay. README.md says that it "asks first
     if it has two or more players and a finished turn", and this party has finished a round.
   - Seen: no question, and the saved party is gone for good, with every score.
2. **"Go on with the party" is cut off on the smallest sideways phone.**
   - Input: at 568x320 with touch, Christopher and Alexandra each score 1. Reload.
   - Right: the whole button is in view, since README.md promises that of the big button down to
     568x320. This one is how a party gets back in, and "Let's play", which is in view, replaces it.
   - Seen: it runs from 297 to 333 px, so the window's edge cuts through its words. With "Bartholomew
     Featherstonehaugh-Cholmondeley" and "Wilhelmina Wommersley-Mainwaring" after one turn, it's wholly
     out of view, and ends at 362 px. Scrolling reaches it.

### For the owner to decide

README.md allows these, or doesn't rule them out. I saw each one.

1. **Should an older tab overwrite later turns of the same party?** Tab A waits at Ann's first verdict.
   In tab B, Bo scores 2, and Cy is added and scores 3. Close B, and in A pass to Bo and start the
   parade. After a reload, Cy and both scores are gone, and nothing warned of it. That's "the party
   that changed last is kept", but the ticket says that a latecomer outlasts a reload.
2. **Should a tap count in the 0.3 seconds after a pick or a "Resume"?** One that came 0.1 seconds
   after a friend's pick wasn't counted. After a turn's fourth stop, with under 0.3 seconds left, a
   player who tapped was told "You did not stir". A key would have counted.
3. **Are "Mary Ann" and "MaryAnn" one player?** Both get in, though the ticket refuses a name that's the
   same "but for case or spacing". So do "İpek" and "ipek", and "O'Neil" and "O’Neil". A pasted
   zero-width space makes a player with a blank name, or a second "Bo".
4. **Should there be a way to take a latecomer back?** One who's mistyped, or "Di, Ed" typed as on the
   first screen, gets a turn every round until the standings are wiped.
5. **Should the big button keep the focus after a double click on "Add"?** The player is added once,
   but the second click takes the focus away, and Space and Enter then do nothing.
6. **Is a warning enough when the party can't be saved?** With storage full, the verdict warns against
   reloading, and a reload then loses the latecomer, as README.md says.
