# Unless Somebody Shouts

A party game for one screen. Animals and objects march past on a quickening beat, and you press, or
keep still, as the placards say. It starts with "press for anything red". Then a spectator shouts
"Except after a duck!", and another "Unless it's in a hat!", and soon there are seven placards. Each
mistake earns a ruling from the judge, and the third ends your turn.

Type your friends' names, or none, and pick a pace. **Space** or the big button presses, **P** pauses,
**M** turns the sound on or off, and **?** explains the rules. Each marcher you get right is a point,
and players are ranked by their best turn.

It's written in Stet, whose pages are experimental, and it has only been tried in Chromium.

    stet run --watch    # serves it at http://127.0.0.1:8080
    stet prove          # proves the claims
    stet test           # runs the tests, some of them in Chromium
    stet release        # writes the site to site/dist

## The rules that it keeps

These are proved.

- **Every marcher needs an exact number of presses, and newer rules win.** The newest rule that fits
  it and names a number decides, and only a still newer "count double" doubles that. If no rule names
  a number, it's none. Whether a rule fits a marcher is only tested.
- **A shout never affects the marcher at the line,** and nor does anyone's going home.
- **A shout changes the answer for one of the next four marchers.** The rules then stay as they are
  until that marcher has reached the line. That the crowd keeps finding such shouts is only tested.
- **A rule stays until its owner goes home,** and the opening instruction stays for the whole turn.
- **The exact number scores a point, and any other stops the parade as a mistake.** No marcher is
  judged twice, and a turn never goes past its third mistake.

Everything else is only tested: the words of placards, shouts and rulings, the beat, whose turn it is,
the standings and records, the controls, and what's drawn. In the page tests, a player who reads only
the placards and name tags, and shares no code with the rules, gets 90 marchers right in a row. The
tests check what's spoken and that the band plays without errors, but nobody has listened to either.

## Where the brief was silent

- "Count double" is a rule like any other, so a newer "press once" beats it. Twice nothing is nothing.
  Only one doubling is posted at a time, so no marcher needs more than four presses.
- A marcher is judged when its ring runs out. The band holds the beat while there's news to read.
- Everyone in a round gets the same opening instruction but a different parade, so going last is no help.
- Leaving the tab pauses the game. After a pause, the marcher at the line gets its whole beat again.
- The browser remembers the names, the pace, the sound and a record for each pace. A reload ends the
  party, with its standings.
- Each marcher has a name tag, so nobody has to tell red from green by eye.

## The code

It's all in site/src, with tests and styles beside the files that they're for.

| Part | Files |
|-|-|
| The proved rules | rules, parade, turn |
| The cast, and what's left to chance | marcher, spectator, crowd, amendments |
| Words, time, music and standings | wording, ruling, tempo, band, party |
| State and sound | game, saved, sound, speakers |
| Screens | app, welcome, demo, play, bench, verdict, dialogs, tools |
| Drawings | road, placards, figures, portraits, town |

The crowd may propose any amendment, and the parade refuses those that break a rule. So the crowd's
taste can be changed without touching a proof, though the seed in demo.stet then has to be found again.

The page uses Stet's look, icons, dialog, shortcuts, tooltips, MultiSelect and data table. It leaves
toasts, since a shout has to last exactly one beat and a ruling mustn't fade, and extra/sortable, since
the order of play gives no advantage. A ruling isn't a dialog, so that the placards it cites stay in view.
