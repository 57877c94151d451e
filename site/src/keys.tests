// Space and Enter, once the pointer has been used on something else.
import test_tabs { BrowserTab, becomes_true, css, wait }

import ./player { first_screen, play_well, presses_owed, score, short_turn, standings }

with test_tabs

// The marcher at the line is owed one press.
fn on_the_march() -> BrowserTab {
  tab = first_screen([])
  tab.click("Let’s play")
  tab.click("Start the parade")
  while presses_owed(tab) != 1 { play_well(tab, 1) }
  tab
}

test "Enter still presses after clicks on the small buttons" {
  tab = on_the_march()
  (before, sound) = (score(tab), tab.attribute("Sound", "aria-pressed"))
  (first, second) = each(("Sound", "Sound"), ("Pause", "Resume"), ("How to play", "Understood"))
  tab.click(first)
  tab.click(second)
  tab.press("enter")
  expect tab.attribute("Sound", "aria-pressed") == sound and tab.count(css("dialog")) == 0
  expect becomes_true(10s, () => score(tab) == before + 1)
}

test "someone who tabs to “Sound” can work it by Enter, which is then no press" {
  tab = on_the_march()
  for _ in 0..3 { tab.press("shift+tab") }
  expect tab.is_focused("Sound")
  for is_on in ["true", "false"] {
    tab.press("enter")
    expect tab.attribute("Sound", "aria-pressed") == is_on and tab.count(css(".tally")) == 0
  }
}

test "after a double click on “Add”, the latecomer is listed once, and Space goes on" {
  tab = first_screen(["Ann", "Bo"])
  (width, height) = each((1280, 800), (568, 320), (320, 568))
  tab.resize(width, height)
  tab.click("Let’s play")
  short_turn(tab, 1)
  tab.click("Add a player")
  tab.type("Who’s joining?", "Cy")
  tab.double_click("Add")
  expect standings(tab) == ["1 Ann 1 1", "– Bo – –", "– Cy – –"]
  wait(1s)
  tab.press("space")
  expect tab.is_visible("Your turn, Bo")
}
