// Guests who join at a verdict.
import test_tabs { BrowserTab, css, role, wait }

import ./player { play_to_cards, play_with_friends, standings }
import ./setup {
  Setup, add_player, at_briefing, end_turn, first_screen, muted, on_parade, short_turn, take_turn,
}

with test_tabs

const field = "Who’s joining?"

fn at_first_verdict(names: [Text], points: Int) -> BrowserTab {
  tab = at_briefing(names, setup: muted)
  short_turn(tab, points)
  tab
}

fn heading(tab: BrowserTab) -> Text { tab.texts(css("h2"))[0] }

test "a latecomer is listed at once, and plays last in the round" {
  tab = at_briefing(["Ann", "Bo", "Cy"], setup: muted)
  take_turn(tab, 5)
  add_player(tab, "Di")
  expect standings(tab) == ["1 Ann 5 5", "– Bo – –", "– Cy – –", "– Di – –"]
  expect tab.is_focused("Pass to Bo") and tab.is_visible("A new record for the march!")
  for name in ["Bo", "Cy", "Di"] {
    tab.click("Pass to {name}")
    expect tab.is_visible("Your turn, {name}")
    short_turn(tab, 0)
  }

  expect tab.is_visible("Play round 2")
}

test "a latecomer reopens a round that had just ended, and has its opening" {
  tab = at_first_verdict(["Ann", "Bo"], 4)
  tab.click("Pass to Bo")
  short_turn(tab, 6)
  expect heading(tab) == "Bo leads after round 1" and tab.is_visible("Play round 2")
  add_player(tab, "Cy")
  expect tab.texts(css("h1, h2")) == ["Bo scored 6", "Round 1 so far"]
  expect tab.is_focused("Pass to Cy")
  tab.press("space")
  expect tab.is_visible("Your turn, Cy") and tab.texts(css(".subject")) == ["Anything red"]
  short_turn(tab, 6)
  expect heading(tab) == "Bo and Cy tie after round 1"
}

test "a latecomer in a later round makes up no turns, and takes nobody's score" {
  tab = at_first_verdict(["Ann", "Bo"], 3)
  for (next, points) in [("Pass to Bo", 1), ("Play round 2", 0), ("Pass to Bo", 2)] {
    tab.click(next)
    short_turn(tab, points)
  }

  add_player(tab, "Cy")
  expect heading(tab) == "Round 2 so far"
  expect standings(tab) == ["1 Ann 0 3", "2 Bo 2 2", "– Cy – –"]
  tab.reload()
  expect heading(tab) == "Round 2 so far"
  expect standings(tab) == ["1 Ann 0 3", "2 Bo 2 2", "– Cy – –"]
  tab.click("Go on with the party")
  expect tab.is_visible("Your turn, Cy") and tab.texts(css(".subject")) == ["Animals"]
  short_turn(tab, 1)
  expect standings(tab) == ["1 Ann 0 3", "2 Bo 2 2", "3 Cy 1 1"]
  tab.click("Play round 3")
  expect tab.is_visible("Your turn, Ann")
}

test "a refused name can be corrected, and the keys that are typed into it do nothing else" {
  tab = at_first_verdict(["Ann", "Bo"], 1)
  saved = [tab.stored(:local, "party"), tab.stored(:local, "settings")]
  tab.click("Add a player")
  for (typed, reason) in [
    (" bO ", "That name is in the party already."),
    ("   ", "Type a name first."),
  ] {
    tab.type(field, typed)
    expect not tab.has_text(role(:dialog), reason)
    tab.click("Add")
    expect tab.is_visible(reason) and tab.value(field) == typed and tab.is_focused(field)
    expect [tab.stored(:local, "party"), tab.stored(:local, "settings")] == saved
  }

  tab.type(field, "")
  for key in ["P", "a", "m", "space", "space", "J", "o", "?", "1", "backspace", "backspace"] {
    tab.press(key)
  }

  expect tab.value(field) == "Pam  Jo"
  tab.press("enter")
  expect standings(tab) == ["1 Ann 1 1", "– Bo – –", "– Pam Jo – –"]
  expect tab.texts(css("h1")) == ["Ann scored 1"] and tab.count(role(:dialog)) == 0
  expect tab.stored(:local, "settings") == saved[1]
}

test "Escape and “Cancel” change nothing, and the next name starts afresh" {
  tab = at_first_verdict(["Ann", "Bo"], 1)
  add_player(tab, "Pam Jo")
  kept = tab.stored(:local, "party")
  for by_key in [true, false, true] {
    tab.click("Add a player")
    expect tab.value(field) == "" and tab.texts(css("#refusal")).all(text => text.is_empty())
    tab.press("enter")
    tab.type(field, "Ed")
    if by_key { tab.press("escape") } else { tab.click("Cancel") }
    expect standings(tab) == ["1 Ann 1 1", "– Bo – –", "– Pam Jo – –"]
    expect tab.stored(:local, "party") == kept and tab.is_focused("Pass to Bo")
  }
}

test "holding Enter down adds one player, and doesn't skip the verdict" {
  tab = at_first_verdict(["Ann", "Bo"], 0)
  tab.click("Add a player")
  tab.type(field, "Cy")
  tab.key_down("enter")
  tab.key_repeat("enter")
  tab.key_up("enter")
  expect standings(tab).size == 3 and tab.is_focused("Pass to Bo")
}

test "in a verdict's first second, the big button gets the focus once the name is done with" {
  tab = on_parade(["Ann", "Bo"], setup: muted)
  end_turn(tab, then_wait: 0s)
  tab.click("Add a player")
  tab.type(field, "Cy")
  is_slow = each(true, false)
  if is_slow { wait(2s) }
  expect tab.is_focused(field)
  tab.press("enter")
  if not is_slow { wait(1s) }
  expect tab.is_focused("Pass to Bo")
}

test "latecomers start with no catches, and shout in their places from the next turn" {
  tab = at_briefing(["Ann", "Bo"], setup: Setup { ..muted, friends_shout: true })

  // Ann's turn ends while Bo has cards.
  short_turn(tab, 3)
  add_player(tab, "Cy")
  add_player(tab, "Di")
  expect standings(tab) == ["1 Ann 3 3 0", "– Bo – – 0", "– Cy – – 0", "– Di – – 0"]
  tab.click("Pass to Bo")
  tab.click("Start the parade")
  for name in ["Cy", "Di", "Ann", "Cy"] {
    expect play_to_cards(tab) == name
    play_with_friends(tab, 1)
  }
}

test "a latecomer outlasts a reload at once, and the first screen's names stay as they were typed" {
  tab = at_first_verdict(["Ann", "Bo", "Cy"], 5)
  add_player(tab, "Di")
  for _ in 0..2 {
    tab.reload()
    expect standings(tab) == ["1 Ann 5 5", "– Bo – –", "– Cy – –", "– Di – –"]
    expect tab.is_visible("Bo is up next, at the march.")
    expect tab.texts(css(".chip")) == ["Ann ×", "Bo ×", "Cy ×"]
  }
}

test "a latecomer who can't be saved plays on, and the verdict says so" {
  unsaved = "This browser couldn’t save the party, so don’t reload the page."
  tab = at_first_verdict(["Ann", "Bo"], 0)
  expect not tab.is_visible(unsaved)
  tab.set_storage_full(true)
  add_player(tab, "Cy")
  expect standings(tab).size == 3 and tab.is_visible(unsaved)
}

test "of two parties that ask for a name at once, only one that adds it replaces the kept party" {
  first = at_first_verdict(["Ann", "Bo"], 1)
  second = at_briefing(["Ed", "Flo"], setup: muted)
  second.click("Start a new party")
  short_turn(second, 2)
  onlooker = first_screen([], setup: muted)
  for tab in [first, second] { tab.click("Add a player") }
  for (tab, name) in [(second, "Cy"), (first, "ann")] {
    tab.type(field, name)
    tab.click("Add")
  }

  first.click("Cancel")
  expect standings(onlooker) == ["1 Ed 2 2", "– Flo – –", "– Cy – –"]
  add_player(first, "Di")
  expect standings(onlooker) == ["1 Ann 1 1", "– Bo – –", "– Di – –"]
}

test "someone who plays alone can't add a player" {
  tab = at_first_verdict(["Ann"], 0)
  expect tab.is_visible("Play again") and not tab.is_visible("Add a player")
}

test "a latecomer reopens a round that three had tied, and a comma doesn't split the name" {
  tab = at_first_verdict(["Ann", "Bo", "Cy"], 1)
  for name in ["Bo", "Cy"] {
    tab.click("Pass to {name}")
    short_turn(tab, 1)
  }

  tied: List<Text> = ["1 Ann 1 1", "1 Bo 1 1", "1 Cy 1 1"]
  expect heading(tab) == "Ann and Bo and Cy tie after round 1" and standings(tab) == tied
  add_player(tab, "Di, Ed")
  expect heading(tab) == "Round 1 so far" and standings(tab) == tied + ["– Di, Ed – –"]
}

test "a name with a curly apostrophe isn't the same as one with a straight one" {
  tab = at_first_verdict(["Ann", "O'Neil"], 1)
  add_player(tab, "O’Neil")
  expect tab.count(role(:dialog)) == 0
  expect standings(tab) == ["1 Ann 1 1", "– O'Neil – –", "– O’Neil – –"]
}
