import test_tabs { BrowserTab, becomes_true, css, open_blank_tab, open_tab, wait }

import ./fakes { Silence }
import ./player { is_in_court, play_well, score }
import ./setup { short_turn }
import ./speakers { Speakers }

with test_tabs, Speakers = Silence {}

test "names that are each typed and entered play in that order" {
  tab = open_tab("/")
  for name in ["Cy", "Ada", "Bo"] {
    tab.type("Who’s playing?", name)
    tab.press("enter")
  }

  tab.click("Let’s play")
  for (name, next) in [("Cy", "Pass to Ada"), ("Ada", "Pass to Bo"), ("Bo", "Play round 2")] {
    expect tab.is_visible("Your turn, {name}")
    short_turn(tab, 0)
    tab.click(next)
  }
}

test "a name that's typed but not entered still plays, and a repeated one plays once" {
  tab = open_tab("/")
  tab.paste("Who’s playing?", "Mary Ann, mary ann,")
  tab.type("Who’s playing?", "Bo")
  tab.click("Let’s play")
  expect tab.is_visible("Your turn, Mary Ann")
  tab.reload()
  expect saved_names(tab) == ["Mary Ann", "Bo"]
}

fn saved_names(tab: BrowserTab) -> List<Text> {
  tab.texts(css(".chip")).map(chip => Text(chip.replace("×", "").trim()))
}

test "the chosen pace sets the length of the beat" {
  for (pace, first_beat) in [("Stroll", 5250ms), ("March", 3500ms), ("Gallop", 2450ms)] {
    tab = open_tab("/")
    tab.click(pace)
    tab.click("Let’s play")
    for _ in 0..4 { tab.press("space") }
    wait(first_beat - 50ms)
    expect not is_in_court(tab)
    wait(100ms)
    expect is_in_court(tab)
    tab.close()
  }
}

test "saved settings that can't be read leave a game that can be played" {
  tab = open_tab("/")
  tab.store(:local, "settings", `{"pace": "sprint"}`)
  tab.store(:local, "records", "[1")
  tab.reload()
  tab.click("Let’s play")
  expect tab.is_visible("Ready when you are")
}

test "the demonstration shouts what the heading promises, never errs, and sets no record" {
  tab = open_tab("/")
  for cry in [
    "Except after a duck!",
    "Unless it’s in a hat!",
    "Hats count double!",
    "Except after a duck!",
  ] {
    expect becomes_true(90s, () => tab.texts(css(".shout")) == [cry])
  }

  expect tab.count(css(".mark.wrong")) == 0 and tab.is_visible("No record yet")
}

test "with reduced motion, the demonstration stands still at its first shout, and a turn doesn't" {
  tab = open_blank_tab()
  tab.set_reduced_motion(true)
  tab.visit("/")
  marchers = tab.texts(css(".walker .name"))
  expect not marchers.is_empty()
  for time in [0s, 1m] {
    wait(time)
    expect tab.texts(css(".shout")) == ["Except after a duck!"] and tab.count(css(".timer")) == 0
    expect tab.texts(css(".walker .name")) == marchers
  }

  tab.click("Let’s play")
  tab.click("Start the parade")
  expect tab.count(css(".timer")) == 1
  play_well(tab, 5)
  expect score(tab) == 5
}
