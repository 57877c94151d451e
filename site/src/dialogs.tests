import test_tabs { css, open_tab, wait }

import ./fakes { Silence }
import ./player { answer, blunder, is_in_court, play_well, presses_owed, score }
import ./setup { at_briefing, end_turn, on_parade }
import ./speakers { Speakers }

with test_tabs, Speakers = Silence {}

test "a pause keeps the presses and the time left, adds a second, and the Space that resumes isn't a press" {
  tab = on_parade([])
  for _ in 0..2 { tab.press("space") }
  wait(3s)
  tab.press("p")
  wait(1m)
  tab.press("space")
  expect tab.count(css("dialog")) == 0 and tab.texts(css(".tally")) == ["2"]
  wait(1490ms)
  expect not is_in_court(tab)
  wait(20ms)
  expect is_in_court(tab)
}

test "pausing during a shout doesn't bring a second one, or bind the marcher at the line" {
  tab = on_parade([])
  play_well(tab, 3)
  owed = presses_owed(tab)
  for _ in 0..3 {
    wait(1s)
    tab.click("Pause")
    tab.click("Resume")
  }

  expect tab.count(css(".placard")) == 2 and tab.count(css(".is-arriving")) == 1
  answer(tab, owed)
  expect score(tab) == 4 and tab.count(css("dialog")) == 0
}

test "leaving the tab pauses the parade" {
  tab = on_parade([])
  tab.hide()
  wait(1m)
  tab.show()
  tab.click("Resume")
  expect score(tab) == 0 and not is_in_court(tab)
}

test "the instructions stop the parade until they're closed" {
  tab = on_parade([])
  tab.click("How to play")
  wait(1m)
  tab.press("escape")
  expect score(tab) == 0 and not is_in_court(tab)
  play_well(tab, 2)
}

test "a question mark opens the instructions, unless it's part of a name" {
  tab = open_tab("/")
  tab.press_in("Who’s playing?", "?")
  expect not tab.is_visible("Understood")
  tab.press_in("Let’s play", "?")
  expect tab.is_visible("Understood")
}

test "a turn that's ended early keeps its score" {
  tab = on_parade([])
  play_well(tab, 2)
  blunder(tab)
  end_turn(tab, then_wait: 1m)
  expect tab.texts(css("h1")) == ["You scored 2"] and tab.count(css("dialog")) == 0
  tab.click("Play again")
  expect score(tab) == 0 and tab.is_visible("Start the parade")
}

test "a party that's left in the middle of a turn starts afresh" {
  tab = on_parade([])
  play_well(tab, 2)
  tab.click("Pause")
  tab.click("Change players or pace")
  tab.click("Let’s play")
  wait(1m)
  expect score(tab) == 0 and tab.is_visible("Start the parade")
}

test "a pause during a ruling says nothing of the marcher's beat" {
  tab = on_parade([])
  blunder(tab)
  tab.press("p")
  expect tab.texts(css("dialog p")) == ["The ruling will wait for you."]
}

test "the instructions say what “Except…” and “Unless it’s…” mean" {
  tab = open_tab("/")
  tab.click("How to play")
  expect tab.has_text(
    css("dialog"),
    "“Except…” always means keep still, even where an older placard asks for a press.",
  )
  expect tab.has_text(css("dialog"), "“Unless it’s…” brings back one press.")
}

test "the instructions explain “Friends shout”" {
  tab = open_tab("/")
  tab.click("How to play")
  for words in ["With “Friends shout” on", "eight seconds", "a catch", "no record"] {
    expect tab.has_text(css("dialog"), words)
  }
}

test "a pause offers to end the turn only once its parade has started, and a verdict has no pause" {
  tab = at_briefing([])
  tab.press("p")
  expect tab.texts(css("dialog button")) == ["Resume", "Change players or pace"]
  tab.click("Resume")
  tab.click("Start the parade")
  tab.press("p")
  expect tab.texts(css("dialog button")) == ["Resume", "End my turn here", "Change players or pace"]
  tab.click("End my turn here")
  wait(1s)
  tab.press("p")
  expect tab.count(css("dialog")) == 0 and tab.is_visible("Play again")
}
