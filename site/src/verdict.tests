import test_tabs { css, open_tab, wait }

import ./fakes { Silence }
import ./player { blunder, play_well, standings }
import ./setup { at_briefing, end_turn, on_parade, short_turn, take_turn }
import ./speakers { Speakers }

with test_tabs, Speakers = Silence {}

test "friends take turns, and are ranked by their best" {
  set_time_limit(120s)
  tab = at_briefing(["Ada", "Bo"])
  expect tab.is_visible("Your turn, Ada")
  take_turn(tab, 2)
  expect tab.texts(css("h1, h2")) == ["Ada scored 2", "Round 1 so far"]
  expect standings(tab) == ["1 Ada 2 2", "– Bo – –"]

  tab.click("Pass to Bo")
  expect tab.is_visible("Your turn, Bo") and tab.texts(css(".subject")) == ["Anything red"]
  take_turn(tab, 8)
  expect tab.texts(css("h1, h2")) == ["Bo scored 8", "Bo leads after round 1"]
  expect tab.is_visible("an Innocent Bystander")

  tab.click("Play round 2")
  expect tab.is_visible("Your turn, Ada") and tab.texts(css(".subject")) == ["Animals"]
  take_turn(tab, 8)
  tab.click("Pass to Bo")
  take_turn(tab, 1)
  expect tab.texts(css("h2")) == ["Ada and Bo tie after round 2"]
  expect standings(tab) == ["1 Ada 8 8", "1 Bo 1 8"]
}

test "three friends play in the order given, each with a parade of their own, and the record is its setter's" {
  tab = at_briefing(["Ada", "Bo", "Cy"])
  var parades = Set<List<Text>>()
  for (name, points, next) in [
    ("Ada", 1, "Pass to Bo"), ("Bo", 3, "Pass to Cy"), ("Cy", 2, "Play round 2"),
    ("Ada", 0, "Pass to Bo"),
  ] {
    expect tab.is_visible("Your turn, {name}") and tab.texts(css(".player")) == [name]
    parades.add(tab.texts(css(".walker .name")))
    tab.click("Start the parade")
    play_well(tab, points)
    end_turn(tab, then_wait: 0s)
    expect tab.texts(css("h1")) == ["{name} scored {points}"]
    if points == 0 {
      expect standings(tab) == ["1 Bo 3 3", "2 Cy 2 2", "3 Ada 0 1"]
    }

    wait(1s)
    tab.click(next)
  }

  expect parades.size == 4
  tab.reload()
  expect tab.is_visible("Record: 3 (Bo)")
}

test "the verdict repeats the three rulings, and hammering Space doesn't skip it or count it twice" {
  tab = on_parade([])
  var rulings = List<Text>()
  for _ in 0..3 {
    blunder(tab)
    rulings.push(tab.texts(css(".finding, .grounds")).join(" "))
    tab.press("space")
  }

  for _ in 0..3 { tab.press("space") }
  expect tab.texts(css("li")) == rulings
    and tab.texts(css("h1, h2")) == ["You scored 0", "After 1 turn"]
  wait(1s)
  tab.press("space")
  expect tab.is_visible("Start the parade")
}

test "holding Space down at the last ruling doesn't skip the verdict" {
  tab = on_parade(["Ada", "Bo"])
  for _ in 0..2 {
    blunder(tab)
    tab.click("Carry on")
  }

  blunder(tab)
  tab.key_down("space")
  wait(1s)
  tab.key_repeat("space")
  tab.key_up("space")
  expect tab.texts(css("h1")) == ["Ada scored 0"]
}

test "a record has to be beaten, is kept for its pace, and outlasts a reload" {
  set_time_limit(120s)
  tab = at_briefing(["Ada"])
  for (points, is_record) in [
    (0, false), (2, true), (2, false), (3, true), (0, false), (1, false),
  ] {
    take_turn(tab, points)
    expect tab.is_visible("A new record for the march!") == is_record
    tab.click("Play again")
  }

  tab.reload()
  expect tab.is_visible("Record: 3 (Ada)")
  tab.click("Gallop")
  expect tab.is_visible("No record yet")
  tab.click("Let’s play")
  take_turn(tab, 1)
  tab.click("Change players or pace")
  expect tab.is_visible("Record: 1 (Ada)")
  tab.click("March")
  expect tab.is_visible("Record: 3 (Ada)")
}

test "a record is kept though the player leaves at the last ruling, or changes the pace in mid-turn" {
  tab = on_parade(["Ada"])
  play_well(tab, 2)
  for _ in 0..2 {
    blunder(tab)
    tab.click("Carry on")
  }

  blunder(tab)
  expect tab.is_visible("Hear the verdict")
  tab.reload()
  expect tab.texts(css(".record")) == ["Record: 2 (Ada)"]

  tab.click("Let’s play")
  tab.click("Start the parade")
  play_well(tab, 3)
  tab.click("Pause")
  tab.click("Change players or pace")
  expect tab.texts(css(".record")) == ["Record: 3 (Ada)"]
}

test "standings are wiped only once someone has agreed to it" {
  tab = at_briefing(["Ada", "Bo"])
  take_turn(tab, 1)
  tab.click("Change players or pace")
  tab.press("escape")
  expect tab.is_visible("Pass to Bo")
  tab.click("Change players or pace")
  tab.click("End the party")
  tab.click("Let’s play")
  expect tab.is_visible("Your turn, Ada")
}

test "of two tabs that play at once, the better keeps the record though it finishes first" {
  tabs = [at_briefing([]), at_briefing([])]
  for at, tab in tabs {
    tab.click("Start the parade")
    play_well(tab, 3 - at)
    tab.click("Pause")
  }

  for tab in tabs { tab.click("End my turn here") }
  expect tabs.map(tab => tab.is_visible("A new record for the march!")) == [true, false]
  tabs[1].reload()
  expect tabs[1].is_visible("Record: 3 (You)")
}

test "a record that can't be saved is owned up to in the verdict, and not over the big button" {
  tab = at_briefing([])
  for (points, is_full) in [(1, false), (2, true)] {
    tab.set_storage_full(is_full)
    tab.click("Start the parade")
    play_well(tab, points)
    expect not tab.has_text(css("body"), "be saved")
    end_turn(tab, then_wait: 0s)
    expect tab.is_visible("A new record for the march!")
    expect tab.is_visible("This browser couldn’t save it.") == is_full
    wait(1s)
    tab.click("Play again")
  }

  tab.click("Sound")
  expect tab.has_text(css("body"), "be saved")
}

test "friends can still play when the browser can't save" {
  tab = open_tab("/")
  tab.set_storage_full(true)
  tab.paste("Who’s playing?", "Ada, Bo,")
  tab.click("Let’s play")
  take_turn(tab, 1)
  expect standings(tab) == ["1 Ada 1 1", "– Bo – –"]
}

test "Space still works the verdict's button after the help was opened in its first second" {
  tab = on_parade([])
  end_turn(tab, then_wait: 0s)
  tab.press("?")
  wait(2s)
  tab.click("Understood")
  tab.press("space")
  expect tab.is_visible("Start the parade")
}

// ruling.tests has the other scores, which take long to reach on the page.
test "the verdict styles a player by the score that it shows" {
  (points, title) = each((7, "a Public Nuisance"), (8, "an Innocent Bystander"))
  tab = at_briefing([])
  short_turn(tab, points)
  expect tab.texts(css("h1, .honor em")) == ["You scored {points}", title]
}

test "someone who plays alone gets the seven openings in order, and then the first again" {
  tab = at_briefing([])
  for at, opening in [
    "Anything red", "Animals", "Anything blue", "Anything in a hat", "Anything yellow", "Objects",
    "Anything green", "Anything red",
  ] {
    expect tab.texts(css(".placard")) == ["{opening} press once The Mayor"]
    short_turn(tab, 0)
    expect tab.texts(css("h2")) == [if at == 0 { "After 1 turn" } else { "After {at + 1} turns" }]
    tab.click("Play again")
  }
}
