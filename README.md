# Unless Somebody Shouts

A party game for one screen. Animals and objects march past on a quickening beat, and you press, or
keep still, as the placards say. It starts with "press for anything red". Then a spectator shouts
"Except after a duck!", and another "Unless it's in a hat!", and soon there are seven placards. Each
mistake earns a ruling from the judge, and the third ends your turn.

Type your friends' names, or none, and pick a pace. **Space**, **Enter** or the big button presses,
**P** pauses, **M** turns the sound on or off, and **?** explains the rules. Each marcher you get right
is a point, and players are ranked by their best turn.

Turn on "Friends shout", and the friends who are waiting choose the shouts from three cards, by **1**,
**2**, **3** or a tap. One whose placard trips the player up earns a catch.

A guest who arrives late joins by "Add a player", on any verdict, and the standings are kept.

It's written in Stet, whose pages are experimental, and it has only been tried in Chromium.

    stet run --watch    # serves it at http://127.0.0.1:8080
    stet prove          # proves the claims
    stet test           # runs the tests, some of them in Chromium
    stet release        # writes the site to site/dist

## The rules that it keeps

Here and in the next two sections, the rules in bold are proved, for every parade and whatever the
crowd proposes. All of the proofs stop at the same three places, and what lies beyond is only tested:

- The screen and the controls: what's drawn, every word that's shown or spoken, and which tap or key
  does what.
- The clock. The sums that say how much time is left are proved. That the judge, the ring, the band
  and the countdown keep to them isn't, nor that the pause, the help and leaving the tab stop them.
- Saving. The rules on "what's kept for a reload" are about what the page asks the browser to save, for
  a party of two or more. That it's saved at each change and read back isn't proved, and nor is anything
  about two tabs. A save can fail.

These are the rules, each with any other gap that it has:

- **A rule fits just the marchers that have all that it names:** the color, the kind, animal or
  object, a hat, and the one just ahead. A placard's words are tested against that on all
  1,760 possible subjects.
- **Every marcher needs an exact number of presses, and newer rules win. The newest rule that fits
  it and names a number decides, and only a still newer "count double" doubles that. If no rule names
  a number, it's none.**
- **Only one doubling is posted at a time, and nobody holds two placards.** The parade refuses a
  shout that would break either.
- **A shout never affects the marcher at the line, and nor does anyone's going home.**
- **A shout changes the answer for one of the next four marchers. The rules then stay as they are
  until that marcher has reached the line.** That the crowd keeps finding such shouts is only tested.
- **A short shout ("Except…", "Unless it's…") asks for the same presses as its placard,** for every
  marcher. Both are about the marchers on the placard before: "Except" means keep still, and "Unless"
  means press once. That a shout gets shortened at all is only tested.
- **A rule stays until its owner goes home, and the opening instruction stays for the whole turn.**
- **Each press on the march counts once. The exact number scores a point, and any other stops the
  parade as a mistake. No marcher is judged twice, and a turn never goes past its third mistake.**
- **Every mistake has a ruling. Of the placards that fit the marcher, it upholds just the one that
  decides and any "count double" that applies, and overrules just the older ones that said otherwise.**
- **The judge notices when the presses would have been right under a shout that wasn't yet in force,
  or without a placard that was about to go home. Failing those, the judge notices when they'd have
  been right had the last rule to go home stayed. None of these is found at any other time.**
- **The judge finds a "count double" too old to apply just when it fits the marcher, is older than the
  deciding rule, and the player pressed exactly twice what was owed.**
- **Friends take turns in the order listed, one each a round from the round that they joined in, and a
  round shares its opening. A turn starts from nothing, and when it's finished its score goes once to
  the player whose turn it was.**
- **What's kept for a reload has every finished turn, once and for the right player. A turn whose
  parade has started counts as finished, with its score so far. Nobody plays it again, and nobody is
  skipped.**
- **The standings list everyone once, with their own best and latest turn. They're ranked by the
  best, and equals share a place.** The heading that says who leads is only tested.
- **The basic beat never slows. A beat with a shout or a farewell in it is held at least 1.8 seconds
  longer.** That the beat quickens, and which other beats are held, are only tested.
- **A stop neither uses a marcher's time nor gives any back. The first three stops of a turn each add
  one second, so all of its marchers together gain three at most. A stop at a briefing, a ruling or
  the cards adds nothing and uses none of the three, and each turn has its own.**

Tidying the names, the records and the other saved settings are only tested. So is the crowd's taste:
a placard has at most three details, and no two have the same subject. That the crowd always has a
spectator left to shout, and a choice to pick from, is checked at run time.

The words are tested by reading them as English. In the page tests, a player who reads only the
placards and name tags, and shares no code with the rules, gets 90 marchers right in a row. On drawn
turns, a listener who goes by the words of each shout agrees with its placard, and a reporter checks
the finding and the grounds for every wrong answer of up to five presses. The tests check what's
spoken and that the band plays without errors, but nobody has listened to either.

## When friends shout

The switch is off at first, and is remembered. A party keeps the setting that it began with. Someone
who plays alone, or a party that was saved before there was a switch, plays without it.

- **Each friend's go is followed by the next one's on the list, starting each turn with the friend after
  the player, and the player never gets cards.** That every shout comes by cards, and that shouts and
  farewells come when they otherwise would, are only tested.
- **A friend gets three cards at most. Each can be posted, and no two give the next four marchers the
  same answers.**
- A friend gets three cards whenever the crowd has three such shouts, and one is an "Except…" or an
  "Unless it's…" if any could be. Choosing such cards from a list of ideas is proved. That the list has
  all that the crowd could shout, and that every chosen card reaches the friend, are only tested.
- **The card that's picked is exactly what's posted, with that friend's name. Until then no press
  counts, nothing is judged, and none of the marcher's time is used. No choice changes its answer or
  its presses.** That it then gets its usual time is only tested. So is that Space and Enter don't
  pick, and that the cards ignore taps for their first second.
- **Each countdown starts at eight seconds, and loses no time while it's frozen. If it runs out, the
  crowd shouts the first card, for nobody, and that friend has missed their go. A stop at the cards
  keeps them, adds no second, and uses none of the player's three.** That nothing can be picked during
  a stop is only tested. The turn can be ended there.
- **A friend catches the player just when a mistake would have been right without one placard of
  theirs that's in force. If several qualify, the newest gets the catch. A mistake earns one catch at
  most, and never for the player.** That the ruling names that same friend is only tested.
- **What's kept for a reload has each catch once, for the friend who made it, from the moment of its
  ruling. Catches don't affect the ranking.**
- These turns set no record. That's only tested.
- The friend's name, the countdown, the cards, the placards and the next four marchers are in view
  without scrolling, down to 568x320 and 320x568, and so is a ruling with a catch. That's tested on
  some of the worst of 15,000 parades. In an upright window that's about twice as tall as it's wide, a
  ruling does without the judge's picture.

The ticket left these open, and the owner has agreed to them:

- An "Except…" or an "Unless it's…" is the first card whenever there is one, so it's what the countdown
  chooses. The other cards follow the crowd's taste.
- The spectator shouts at the pick, without the usual 0.4 seconds' wait.
- The keys pick at once. A tap counts by when the finger landed, and the cards' first second is the
  countdown's, so a stop neither uses it up nor brings it back.
- A newer placard that the countdown chose doesn't take a catch from an older one that qualifies.
- The view of the road moves along while there are cards, to show all four of the marchers to come.
- A name that's too long for a placard, the heading over the cards or a ruling ends in "…". The
  standings have it whole. Windows up to 800x680 do without the judge's picture in these turns' rulings.

## When a latecomer joins

The verdict of a party of two or more has "Add a player", which asks for one name. Enter or "Add"
confirms it, and Escape or "Cancel" changes nothing.

- **A name is refused just when it's empty or already in the party, and then nothing changes.** How
  names are tidied and compared is the same as on the first screen, and is only tested. So is that
  cancelling changes nothing, and that keys typed into the name do nothing else.
- **A latecomer is listed once, at the end, with no turns and no catches. Everyone else keeps theirs.**
- **They play last in the round of the turn on that verdict, even if that turn had ended it, and don't
  make up earlier rounds.** That the verdict shows this at once, and that its big button gets the
  focus, are only tested.
- **Players can be added only at a verdict, and only to a party of two or more.**
- **When friends shout, a latecomer takes their place in the order of shouts from the next turn.**
- **What's kept for a reload has them from the moment that they're added.** That "Who's playing?" stays
  as it was typed is only tested.
- "Add a player" and the big button are in view without scrolling, down to 568x320 and 320x568, and so
  are the name, a refusal and both buttons. That's tested with a new record, with 20 players, and with
  names of up to 42 characters. The judge's picture shrinks to make room, and so does the verdict's type
  on a phone that's held sideways.

The ticket left these open:

- The name is asked for in a dialog, and a click outside it cancels too.
- It's one name, so a comma doesn't split it as it does on the first screen.
- After a cancel, the big button gets the focus too. In a verdict's first 0.9 seconds, when that button
  is disabled, it gets the focus as soon as they're over.

## When a party is open in two tabs

These are only tested, by examples and by drawn steps in two tabs, with saves that fail or go unheard.

- Once another tab has changed the same party, the tab that's behind neither overwrites nor wipes it.
  It goes to the first screen, at once or by the time that it's next used. That has the latest standings,
  "Go on with the party", and the line "The party went on in another tab."
- Only looking changes nothing, even as far as the briefing. Starting a parade is a change.
- A tab whose own save failed isn't behind for that. If another tab then changes the party, it is, and
  what it couldn't save is gone.
- Of two different parties, the one that changed last is kept, and ending the other leaves it alone.

The ticket left these open:

- A question about wiping the standings goes away if the party goes on elsewhere while it's being asked.
- A tab is behind only while the browser holds a newer copy of its party. If the party was ended or
  replaced in another tab, one that's still in it plays on, and saves its own copy again.
- A browser has no lock on its storage, so two saves within a few milliseconds can miss each other.

## Where the brief was silent

- "Count double" is a rule like any other, so it doesn't reach newer rules: a newer "press once for
  cats" means one press for a cat in a hat. Twice nothing is nothing. With only one doubling, no
  marcher needs more than four presses.
- A short shout is about the marchers on the placard just before it. "Except…" always means keep
  still, even where an older placard asks for a press, and "Unless it's…" brings back one press. "How
  to play" says both. If a placard says "press twice" or "count double", an "Unless" could be taken to
  bring back more, so it ends "…, then press once!"
- A marcher is judged when its ring runs out. The band holds the beat while there's news to read.
- From the briefing to the verdict, Space and Enter work the big button, whatever was last clicked, and it
  gets the focus back after any dialog. Someone who tabs to a small button works that by Enter, and at
  the verdict by Space too.
- Everyone in a round gets the same opening instruction but a different parade, so going last is no help.
- Leaving the tab pauses the game. After a pause or the help, the marcher at the line gets what was
  left of its time, with any second that's added, and the ring and the band go on from there. Presses
  so far still count, and a beat's news comes once. The pause says whether it adds a second. At a
  briefing or a ruling it says only that they'll wait.
- The browser remembers the names, the pace, the sound, "Friends shout" and a record for each pace.
- It also keeps a party of two or more, from the start of its first parade. The first screen then has
  its standings in place of the demonstration. "Go on with the party" leads to the briefing of whoever
  is up, with the party's own names, pace, setting and round. A turn whose parade had started counts
  as ended there, with its score so far.
- "Go on with the party" and "Let's play" are both in view without scrolling, whatever the names and
  however many tie, so the first comes above the heading that says who leads. A long list in "Who's
  playing?" scrolls by itself. The briefing's heading, the verdict's and its button end in "…" after
  four lines, and the standings have every name whole.
- "Let's play" asks before it replaces a kept party, and wipes it on a yes. Playing alone replaces
  nothing, so it doesn't ask. "Change players or pace" ends the party for good, unless another tab is
  still in it, and asks first if it has two or more players and a finished turn.
- If a kept party can't be read, none is offered.
- A party's scores are saved by round. One that was saved before latecomers could join still opens, which
  is only tested, but a page from back then doesn't offer a party that this one saved.
- A record is saved as each point is scored, so it counts even if the turn is never finished. That
  isn't so when friends shout.
- The big button, a whole ruling and every placard's tag are in view without scrolling, down to 568x320
  and 320x568, and no word on a placard is broken. That's tested in 108 windows, on some of the longest
  rulings in 6,000 parades. The road shrinks to make room, and small windows do without the judge's
  picture, the spectators' or the title. A ruling that still needed more room would cover the road.
- A tag has its own place on its placard. "Upheld" is teal, and "From the next one" is yellow.
- Each marcher has a name tag, so nobody has to tell red from green by eye. A long one wraps, so that no
  tag covers another once the marchers have come to rest.

## Its limits

The owner has settled these as they stand.

- For 0.3 seconds after the parade starts or goes on, as after "Resume" or a friend's pick, the big button
  takes no taps or clicks, since one could be the second half of a double tap. The marcher's time runs
  meanwhile, and may run out. Keys always count.
- Names that differ only by case, or by how many spaces are around their words, are one player, so two Sams
  need different names. But "Mary Ann" and "MaryAnn" are two, and so are "İpek" and "ipek", or "O'Neil" and
  "O’Neil". A pasted zero-width space counts as a letter.
- A latecomer can't be taken back or renamed. One who's mistyped gets a turn each round until the party ends.
- If a party can't be saved, play goes on, and the only warning is on the verdict. A reload would then go
  back to the last save that worked, and lose any turn, catch or latecomer since.
- On a slow device the judge can come before the ring has run out. With the processor slowed six times, that
  was by up to 0.18 seconds.
- In a high-contrast theme, a color's word on a placard is painted in the theme's colors, so "red" may be
  yellow. The marchers keep their own colors.

## The code

It's all in site/src, with tests and styles beside the files that they're for. The tests'
readers are in english.tests, player.tests and reporter.tests.

| Part | Files |
|-|-|
| The proved rules | marcher, rules, parade, turn, shorthand, reasons, party, stopwatch, session, cards, countdown, catches |
| The spectators, and what's left to chance | spectator, crowd, amendments |
| Words, time and music | wording, ruling, tempo, band |
| State, focus and sound | game, seeds, saved, focus, sound, speakers |
| Screens | app, welcome, demo, play, bench, choice, verdict, standings, dialogs, tools |
| Drawings | road, placards, figures, portraits, town |

The crowd may propose any amendment, and the parade refuses those that break a proved rule. So the
crowd's taste can be changed without touching a proof, though the seed in demo.stet then has to be
found again.

The page uses Stet's look, icons, dialog, shortcuts, tooltips, MultiSelect and data table. It leaves
toasts, since a shout has to last exactly one beat and a ruling mustn't fade, and extra/sortable, since
the order of play gives no advantage. A ruling isn't a dialog, so that the placards it cites stay in view.
