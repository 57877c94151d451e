// Space and Enter, once the pointer has been used on something else.
import test_tabs { BrowserTab, becomes_true, css, wait }

import ./fakes { Silence }
import ./player { cards, play_well, presses_owed, score, standings }
import ./setup { Screen, at_briefing, first_screen, muted_gallop, on_parade, settle_at, short_turn }
import ./speakers { Speakers }

with test_tabs, Speakers = Silence {}

// The marcher at the line is owed one press.
fn on_the_march() -> BrowserTab {
  tab = on_parade([], setup: muted_gallop)
  while presses_owed(tab) != 1 { play_well(tab, 1) }
  tab
}

test "Enter still presses after clicks on the small buttons" {
  tab = on_the_march()
  (before, sound) = (score(tab), tab.attribute("Sound", "aria-pressed"))
  (first, second) = each(("Sound", "Sound"), ("Pause", "Resume"), ("How to play", "Understood"))
  tab.click(first)
  tab.click(second)
  tab.press("enter")
  expect tab.attribute("Sound", "aria-pressed") == sound and tab.count(css("dialog")) == 0
  expect becomes_true(10s, () => score(tab) == before + 1)
}

test "someone who tabs to “Sound” can work it by Enter, which is then no press" {
  tab = on_the_march()
  for _ in 0..3 { tab.press("shift+tab") }
  expect tab.is_focused("Sound")
  for is_on in ["true", "false"] {
    tab.press("enter")
    expect tab.attribute("Sound", "aria-pressed") == is_on and tab.count(css(".tally")) == 0
  }
}

test "after a double click on “Add”, the latecomer is listed once, and Space goes on" {
  tab = first_screen(["Ann", "Bo"], setup: muted_gallop)
  (width, height) = each((1280, 800), (568, 320), (320, 568))
  tab.resize(width, height)
  tab.click("Let’s play")
  short_turn(tab, 1)
  tab.click("Add a player")
  tab.type("Who’s joining?", "Cy")
  tab.double_click("Add")
  expect standings(tab) == ["1 Ann 1 1", "– Bo – –", "– Cy – –"]
  wait(1s)
  tab.press("space")
  expect tab.is_visible("Your turn, Bo")
}

// What shows once the screen's big button has been worked.
table next_after(screen: Screen) -> Str {
  :briefing or :ruling => ".press"
  :parade or :cards    => ".tally"
  else                 => ".notice"
}

fn party_at(screen: Screen) -> BrowserTab {
  tab = first_screen(["Ann", "Bo"], setup: muted_gallop)
  settle_at(tab, screen)
  tab
}

fn expect_the_big_button_to_answer(tab: BrowserTab, screen: Screen, key: Str) {
  // There's no big button until a card is picked, so until then the key does nothing.
  if screen == :cards {
    before = (cards(tab), tab.attribute("Sound", "aria-pressed"))
    tab.press(key)
    expect (cards(tab), tab.attribute("Sound", "aria-pressed")) == before
    tab.press("1")
  }

  expect tab.count(css("dialog, {next_after(screen)}")) == 0
  tab.press(key)
  expect tab.count(css(next_after(screen))) == 1
  expect tab.count(css(".tally", text: "2")) == 0
}

type Gesture = click | tap | slide_off

test "on every screen, whatever the pointer was last used on, Space and Enter work the big button" {
  set_time_limit(120s)
  screen = each(Screen.briefing, Screen.parade, Screen.cards, Screen.ruling, Screen.early_verdict)
  small_buttons: List<Text> = if screen == :early_verdict {
    ["Add a player", "Change players or pace"]
  } else {
    ["Sound", "How to play", "Pause"]
  }

  scenery = css(if screen == :early_verdict { "thead" } else { ".banner" })
  target = each(small_buttons + [scenery])
  (gesture, has_tabbed) = each(
    (Gesture.click, false),
    (Gesture.click, true),
    (Gesture.tap, true),
    (Gesture.slide_off, false),
  )
  key = each("space", "enter")
  tab = party_at(screen)
  expect tab.count(css("button:not(.chunky)")) == small_buttons.size
  if has_tabbed { tab.focus(small_buttons[small_buttons.size - 1]) }
  match gesture {
    :click => tab.click(target)
    :tap => tab.tap(target)
    :slide_off => {
      tab.hover(target)
      tab.pointer_down()
      tab.point_at(scenery, 2, 2)
      tab.pointer_up()
    }
  }

  for label in ["Understood", "Resume", "Cancel"] {
    if tab.count(css("dialog button", text: label)) == 1 { tab.click(label) }
  }

  expect_the_big_button_to_answer(tab, screen, key)
}

test "Space and Enter work the big button after a click on the pages of long standings" {
  tab = at_briefing(List.filled_by(26, guest => "Guest {guest}"), setup: muted_gallop)
  short_turn(tab, 0)
  tab.click("Page 2")
  expect standings(tab) == ["– Guest 25 – –"]
  expect_the_big_button_to_answer(tab, :early_verdict, each("space", "enter"))
}

test "someone who tabs to a verdict's small buttons can work them by Enter or Space" {
  tab = party_at(:early_verdict)
  for _ in 0..each(1, 2) { tab.press("tab") }
  tab.press(each("space", "enter"))
  expect tab.count(css("dialog")) == 1 and tab.count(css(".verdict")) == 1
}
