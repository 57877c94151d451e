# Unless Somebody Shouts

This is a party game for friends who share one screen, and it can be played alone too. Animals and
objects march past on a quickening beat, and you press, or keep still, as the placards say. The
spectators keep shouting new rules, and a pompous judge explains each mistake. The best turn wins.

## Running it

It's a web page with no server, written in Stet. Run these from the project's top folder.

    stet run --watch    # serves it at http://127.0.0.1:8080
    stet test           # runs the tests, some of them in Chromium
    stet prove          # proves the claims
    stet release        # writes the site to site/dist

## Playing a turn

1. Type each player's name and press Enter, or type none to play alone. Pick a pace, click "Let's
   play", and then click "Start the parade".
2. While a marcher stands in the spotlight, press Space as often as the placards say. It's judged when
   its ring runs out, and a right answer scores a point.
3. A wrong answer brings a ruling. The third ends your turn with a verdict, and the next player is up.

Every turn has its own parade, but you can watch this one, since the first screen plays it as a
demonstration. It starts with one placard, which says to press once for anything red.

| In the spotlight | Presses | Meanwhile, someone shouts | Their new placard |
|-|-|-|-|
| red cake in a hat | 1 | "Except after a duck!" | Anything red after a duck: keep still |
| blue snail | 0 | | |
| blue duck | 0 | | |
| red cat | 0 | | |
| blue snail | 0 | | |
| green duck in a hat | 0 | "Unless it's in a hat!" | Anything red in a hat after a duck: press once |
| red snail in a hat | 1 | | |
| blue duck in a hat | 0 | | |
| red snail | 0 | | |
| green duck | 0 | "Hats count double!" | Anything in a hat: count double |
| red duck in a hat | 2 | | |

The red cat gets no press because it comes after a duck. The first red snail does too, but its hat
brings the press back. The red duck's hat brings it back and then doubles it.

## The rules

**What's in bold is proved,** for every parade and whatever the crowd proposes. Everything else is only
tested. No proof covers the screen, the words or the controls. The sums of time are proved, but not that
the judge, the ring, the band and the countdown keep to them, or that a stop halts those. What the page
asks the browser to keep is proved, but not that it's saved and read back.

### Placards

- **A rule fits just the marchers that have all that it names: the color, the kind, animal or object, a
  hat, and the one just ahead.** The words are tested against that on all 1,760 possible subjects.
- **The newest rule that fits a marcher and names a number decides its presses, and only a still newer
  "count double" doubles them. If no rule names a number, it gets none.** So twice nothing is nothing,
  and a newer "press once for cats" means one press for a cat in a hat.
- **There are seven placards at most, only one of them doubles, and nobody holds two. No marcher needs
  more than four presses.** A placard has at most three details, and no two have the same subject.
- **A rule stays until its owner goes home, and the opening instruction stays for the whole turn.**

### Shouts

- **A shout never affects the marcher in the spotlight, and nor does anyone's going home.**
- **A shout changes the answer for one of the next four marchers, and the rules then stay as they are
  until that marcher is in the spotlight.** The crowd keeps finding such shouts. That it has a spectator
  left to shout, and something to pick from, is checked at run time.
- Some shouts are shortened. **A short shout is about the marchers on the placard before, and asks for
  the same presses as its own. "Except…" means keep still, whatever older placards say, and "Unless
  it's…" means press once.** "How to play" says both. While a placard says "press twice" or "count
  double", an "Unless" ends "…, then press once!"

### Points and rulings

- **Each press on the march counts once. The exact number scores a point, and any other stops the parade
  as a mistake. No marcher is judged twice, and a turn never goes past its third mistake.**
- **Every mistake has a ruling. Of the placards that fit, it upholds just the one that decides and any
  "count double" that applies, and overrules just the older ones that said otherwise.**
- **The judge notices just when the presses would have been right under a shout that wasn't yet in
  force, or without a placard that was about to go home, or, failing those, had the last rule to go home
  stayed.**
- **The judge finds a "count double" too old just when it fits, is older than the deciding rule, and the
  player pressed exactly twice what was owed.**
- The verdict gives a title for the score, from "a Public Nuisance" up to 7 to "Lord High Pedant of the
  Realm" from 100.

### Time and stops

A stop is a pause, opening "How to play", or leaving the tab, which pauses the game.

- The beat quickens, and **it never slows. A beat with a shout or a farewell in it is held at least 1.8
  seconds longer.** The first after a briefing or a ruling is held too.
- **A stop neither uses a marcher's time nor gives any back. Each of a turn's first three stops adds a
  second, and no later one does. A stop at a briefing, a ruling or the cards adds nothing, and isn't one
  of the three.**
- After a stop, the ring and the band go on from where they were, presses so far still count, and a
  beat's news comes only once. The pause says whether it adds a second. At a briefing or a ruling it says
  only that they'll wait. Once the parade has started, it also offers to end the turn.

### Parties

- **Friends take turns in the order listed, one each a round from the round that they joined in. A turn
  starts from nothing, and its score goes once to the player whose turn it was.**
- **A round's players share an opening instruction.** Each gets a different parade, so going last is no
  help. Seven openings come round in order.
- **The standings list everyone once, with their best and latest turn. They're ranked by the best alone,
  and equals share a place.** A heading says who leads.
- Names are tidied, and those that differ only by case, or by how many spaces are around their words,
  are one player.
- "Add a player" asks for a latecomer's name in a dialog, where a comma doesn't split it as it does on
  the first screen. Enter or "Add" confirms it. Escape, "Cancel" or a click outside changes nothing.
- **A latecomer can join only at a verdict, and only a party of two or more. The name is refused just
  when it's empty or already in the party, and then nothing changes.**
- **A latecomer is listed once, at the end, with no turns or catches, and everyone else keeps theirs.
  They play last in the round of the turn on that verdict, even if that turn had ended it, and don't make
  up earlier rounds.** The verdict shows this at once, and "Who's playing?" stays as it was typed.

### When friends shout

With "Friends shout" on, the waiting friends pick every shout from cards. Shouts and farewells still
come when they otherwise would. The switch is off at first, a party keeps the setting that it began
with, and someone who plays alone does without it.

- **The friends have their goes in the order listed, starting each turn with the one after the player,
  who never gets cards. A latecomer takes their place in that order from the next turn.**
- **A friend gets three cards at most. Each can be posted, and no two give the next four marchers the
  same answers. From a list of ideas, three are dealt if three will do, and one is a short shout if any
  could be.** That list has all that the crowd could shout, and every card that's dealt reaches the
  friend. A short shout comes first, and the rest follow the crowd's taste.
- **The card that's picked is exactly what's posted, with that friend's name. Until then no press counts,
  nothing is judged, and none of the marcher's time is used. No choice changes its answer or its
  presses.** The shout comes at the pick, without the usual wait of 0.4 seconds, and the marcher then gets
  its usual time.
- **Each countdown starts at eight seconds, and loses no time while it's frozen. If it runs out, the
  crowd shouts the first card, for nobody, and that friend has missed their go. A stop keeps the
  cards.** It freezes the countdown too. Nothing can be picked meanwhile, but the turn can be ended.
- **A friend catches the player just when a mistake would have been right without one placard of theirs
  that's in force. The newest such placard gets the catch, and one that's nobody's doesn't count. A mistake
  earns one catch at most, and never for the player.** The ruling names that friend.

### Keys and taps

- P pauses, M turns the sound on or off, and ? opens "How to play". Keys that are typed into a name do
  nothing else.
- From the briefing to the verdict, Space and Enter work the big button, whatever was last clicked.
  Someone who tabs to a small button works that by Enter, and at the verdict by Space too.
- The big button gets the focus back after any dialog. It's disabled for the first 0.9 seconds of a
  ruling or a verdict, and gets the focus when they're over.
- 1, 2 and 3 pick a card at once, and Space and Enter don't. A tap picks one unless the finger landed in
  the countdown's first second, which a stop neither uses up nor brings back.

### What a reload keeps

- The browser remembers the names, the pace, the sound, "Friends shout" and a record for each pace. A
  record is saved as each point is scored, even if the turn is never finished. Turns in which friends
  shout set none.
- It also keeps one party of two or more, from the start of its first parade. **That has every finished
  turn once, for the right player, and each catch and latecomer from the moment that they come. A turn
  whose parade has started counts as finished, with its score so far. Nobody plays it again, and nobody is
  skipped.**
- The first screen then shows its standings in place of the demonstration. "Go on with the party" leads to
  the briefing of whoever is up, with the party's own names, pace, setting and round.
- "Let's play" asks before it replaces a kept party, and wipes it on a yes. Playing alone replaces
  nothing, so it doesn't ask. "Change players or pace" ends the party and wipes it, and asks first if it
  has two or more players and a finished turn.
- A party that can't be read isn't offered. One from before latecomers could join still opens, and one
  from before "Friends shout" plays without it.

### Two tabs

- A tab is behind while the browser holds a newer copy of its party, from another tab. Starting a parade
  changes a party, but looking as far as the briefing doesn't.
- A tab that's behind neither overwrites nor wipes the party, and drops any question about wiping it. At
  once, or by the time that it's next used, it goes to the first screen. That has the latest standings, "Go
  on with the party", and the line "The party went on in another tab."
- A tab isn't behind just because its own save failed. If another tab then changes the party, it is, and
  what it couldn't save is gone.
- Of two different parties, the one that changed last is kept, and ending the other leaves it alone.

### The screen

- Down to 568x320 and 320x568, nothing that's needed to play takes scrolling. That's each big button,
  a whole ruling, each placard's tag, "Add a player" and all of its dialog. At the cards, it's also the
  friend's name, the countdown, the placards and the next four marchers, for which the view moves along.
- To make room, the road, the judge and the type shrink, and small windows do without the judge's picture,
  the spectators' or the title. When friends shout, rulings have no judge up to 800x680, or in a window
  that's about twice as tall as it's wide. site/style.css lists every layout.
- No word on a placard is broken, and a placard's tag has its own place. "Upheld" is teal, and "From the
  next one" is yellow.
- Each marcher has a name tag, so nobody has to tell red from green by eye. A long one wraps, so that none
  covers another once the marchers have come to rest.
- A player's name that's too long for a placard, a ruling or the heading over the cards ends in "…". So do
  the briefing's heading, the verdict's and its button, after four lines. The standings have every name
  whole. "Who's playing?" scrolls by itself, and "Go on with the party" sits above the heading that says
  who leads, so no list of names pushes a button out of view.
- With reduced motion, the demonstration stands still, but a turn keeps its ring.

## Its limits

- Stet's pages are experimental, and this one has only been tried in Chromium. What's spoken and played is
  tested, but nobody has listened to it.
- For 0.3 seconds after the parade starts or goes on, as after "Resume" or a friend's pick, the big button
  takes no taps or clicks, since one could be the second half of a double tap. The marcher's time runs
  meanwhile, and may run out. Keys always count.
- Two Sams need different names. But "Mary Ann" and "MaryAnn" are two players, and so are "İpek" and
  "ipek", or "O'Neil" and "O’Neil". A pasted zero-width space counts as a letter.
- A latecomer can't be taken back or renamed, so one who's mistyped gets a turn each round.
- If a party can't be saved, play goes on, and the only warning is on the verdict. A reload then goes back
  to the last save that worked. A page from before latecomers can't read a party that this one saved.
- A tab that's still in a party which another tab has ended or replaced plays on, and saves it again.
- A browser has no lock on its storage, so two saves within a few milliseconds can miss each other.
- On a slow device the judge can come before the ring has run out. With the processor slowed six times,
  that was by up to 0.18 seconds.
- In a high-contrast theme, a color's word on a placard is painted in the theme's colors, so "red" may be
  yellow. The marchers keep their own colors.
- The layout is tested on some of the worst of thousands of parades, in up to 108 windows. A ruling that
  needed still more room would cover the road, and a name of 200 letters makes a small first screen
  scroll sideways.

## The code

It's in site/src, with tests and styles beside the files that they're for.

| Part | Files |
|-|-|
| The proved rules of a turn | marcher, rules, parade, turn, shorthand, reasons, stopwatch, cards, countdown, catches |
| The players, and whose turn it is | names, party and its parts in party/, session |
| The spectators, and what's left to chance | spectator, crowd, amendments, seeds |
| Words, time and sound | wording, ruling, tempo, band, sound, speakers |
| The game's state and its clock | game |
| When a party is saved, wiped or given up | keeping |
| Settings and records | saved |
| What each key does, and the focus | keys |
| Screens | app, welcome, demo, play, bench, choice, verdict, standings, dialogs, tools |
| Drawings | road, placards, figures, portraits, town |

| Among the tests | Files |
|-|-|
| Sample marchers and rules | helpers |
| Opening the page and getting to a screen | setup, fakes |
| Readers that check the game by its English words | english, player, reporter |
| Every test of what fits in a window, and the windows | layout, windows |

Keep those readers apart from the code that they check. The player shares none with the rules, and gets
90 marchers right in a row. The reporter checks the ruling for every wrong answer of up to five presses,
and shorthand.tests checks each shout's words against its placard.

The crowd may propose any amendment, and the parade refuses those that break a proved rule. So the crowd's
taste can be changed without touching a proof, though the seed in demo.stet then has to be found again,
and the example above and in demo.tests brought up to date.

The page uses Stet's look, icons, dialog, shortcuts, tooltips, MultiSelect and data table. It leaves
toasts, since a shout has to last exactly one beat and a ruling mustn't fade, and extra/sortable, since
the order of play gives no advantage. A ruling isn't a dialog, so that the placards it cites stay in view.
