// The party that the browser keeps. These use the real speakers, turned off, since a page that's
// being reloaded can't reach a test's fake.
import test_tabs { BrowserTab, css, open_blank_tab, wait }

import ./player { blunder, is_in_court, play_well, standings, take_turn }

with test_tabs

fn first_screen(names: [Text]) -> BrowserTab {
  tab = open_blank_tab()
  listed = names.map(name => "\"{name}\"").join(",")
  tab.store(:local, "settings", `{"pace":"gallop","has_sound":false,"names":[` + listed + "]}")
  tab.visit("/")
  tab
}

// Ann has scored 5 and Bo 2.
fn at_cys_briefing() -> BrowserTab {
  tab = first_screen(["Ann", "Bo", "Cy"])
  tab.click("Let’s play")
  take_turn(tab, 5)
  tab.click("Pass to Bo")
  take_turn(tab, 2)
  tab.click("Pass to Cy")
  tab
}

test "a party outlasts a reload, and goes on at its own pace" {
  tab = at_cys_briefing()
  tab.reload()
  expect standings(tab) == ["1 Ann 5 5", "2 Bo 2 2", "– Cy – –"]
  tab.click("Stroll")
  tab.type("Who’s playing?", "Di")
  tab.click("Go on with the party")
  expect tab.is_visible("Your turn, Cy") and tab.texts(css(".subject")) == ["Anything red"]
  for _ in 0..6 { tab.press("space") }
  wait(2449ms)
  expect not is_in_court(tab)
  wait(1ms)
  expect is_in_court(tab)
}

type Point = mid_parade | third_ruling | verdict

test "a reload ends a turn whose parade had started, with its score so far, and counts it once" {
  set_time_limit(120s)
  point = each(Point.all)
  tab = at_cys_briefing()
  tab.reload()
  tab.click("Go on with the party")
  tab.click("Start the parade")
  play_well(tab, 7)
  for mistakes in 0..(if point == :mid_parade { 0 } else { 3 }) {
    if mistakes > 0 { tab.click("Carry on") }
    blunder(tab)
  }

  if point == :verdict { tab.click("Hear the verdict") }
  for _ in 0..2 {
    tab.reload()
    expect tab.is_visible("Cy leads after round 1")
    expect standings(tab) == ["1 Cy 7 7", "2 Ann 5 5", "3 Bo 2 2"]
  }

  tab.click("Go on with the party")
  expect tab.is_visible("Your turn, Ann") and tab.texts(css(".subject")) == ["Animals"]
}
