// One party in two tabs. These use the real speakers, turned off, since a page that's being
// reloaded can't reach a test's fake.
import test_tabs { BrowserTab, css, open_tab }

import ./player { add_player, first_screen, play_well, short_turn, standings }

with test_tabs

const went_on = "The party went on in another tab."
const latest: List<Text> = ["1 Cy 3 3", "2 Bo 2 2", "3 Ann 1 1"]

fn paused_in_anns_turn() -> BrowserTab {
  tab = first_screen(["Ann", "Bo"])
  tab.click("Let’s play")
  tab.click("Start the parade")
  play_well(tab, 1)
  tab.click("Pause")
  tab
}

fn at_anns_verdict() -> BrowserTab {
  tab = paused_in_anns_turn()
  tab.click("End my turn here")
  test_tabs.wait(1s)
  tab
}

// Bo scores 2, and Cy is added and scores 3.
fn play_on_elsewhere() {
  other = open_tab("/")
  other.click("Go on with the party")
  short_turn(other, 2)
  add_player(other, "Cy")
  other.click("Pass to Cy")
  short_turn(other, 3)
  other.close()
}

// Clicks each of these in turn, if it's there.
fn try_clicks(tab: BrowserTab, labels: [Text]) {
  for label in labels {
    if tab.is_visible(label) { tab.click(label) }
  }
}

fn expect_to_have_given_way(tab: BrowserTab, rows: [Text]) {
  expect standings(tab) == rows and tab.count(css("dialog")) == 0
  expect tab.is_visible(went_on) and tab.is_visible("Go on with the party")
}

test "a pause that was left behind gives way to the latest standings, whatever is tried in it" {
  tab = paused_in_anns_turn()
  play_on_elsewhere()
  try_clicks(tab, [each("Resume", "End my turn here", "Change players or pace")])
  expect_to_have_given_way(tab, latest)
  tab.reload()
  expect standings(tab) == latest and tab.is_visible("Ann is up next, at the gallop.")
  expect not tab.is_visible(went_on)
}

test "a verdict that was left behind changes nothing, and the party goes on from the latest" {
  tab = at_anns_verdict()
  play_on_elsewhere()
  kept = tab.stored(:local, "party")
  if each(true, false) {
    try_clicks(tab, ["Pass to Bo", "Start the parade"])
  } else if tab.is_visible("Add a player") {
    add_player(tab, "Di")
  }

  expect tab.stored(:local, "party") == kept
  expect_to_have_given_way(tab, latest)
  tab.click("Go on with the party")
  expect tab.is_visible("Your turn, Ann") and tab.texts(css(".subject")) == ["Animals"]
  short_turn(tab, 0)
  tab.reload()
  expect standings(tab) == ["1 Cy 3 3", "2 Bo 2 2", "3 Ann 0 1"]
}

test "a look at the party in another tab leaves this one to play on" {
  tab = at_anns_verdict()
  other = open_tab("/")
  if each(true, false) { other.click("Go on with the party") }
  other.close()
  tab.click("Pass to Bo")
  short_turn(tab, 2)
  tab.reload()
  expect standings(tab) == ["1 Bo 2 2", "2 Ann 1 1"]
}

test "a question about wiping the party goes, if the party goes on in another tab meanwhile" {
  tab = at_anns_verdict()
  (opener, yes) =
    each(("Change players or pace", "End the party"), ("Let’s play", "Start a new party"))
  if opener == "Let’s play" { tab.reload() }
  tab.click(opener)
  expect tab.is_visible(yes)
  play_on_elsewhere()
  expect_to_have_given_way(tab, latest)
}

test "a tab that was left behind can still start a new party, once that's agreed" {
  tab = at_anns_verdict()
  play_on_elsewhere()
  tab.click("Let’s play")
  tab.click("Start a new party")
  short_turn(tab, 0)
  tab.reload()
  expect standings(tab) == ["1 Ann 0 0", "– Bo – –"]
}
