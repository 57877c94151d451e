// One party in two tabs.
import test_tabs { BrowserTab, css, open_blank_tab, open_tab, wait }

import ./player { play_well, standings }
import ./setup { add_player, muted_gallop, on_parade, short_turn }

with test_tabs

const went_on = "The party went on in another tab."
const latest: List<Text> = ["1 Cy 3 3", "2 Bo 2 2", "3 Ann 1 1"]

fn paused_in_anns_turn() -> BrowserTab {
  tab = on_parade(["Ann", "Bo"], setup: muted_gallop)
  play_well(tab, 1)
  tab.click("Pause")
  tab
}

fn at_anns_verdict() -> BrowserTab {
  tab = paused_in_anns_turn()
  tab.click("End my turn here")
  wait(1s)
  tab
}

// Bo scores 2, and Cy is added and scores 3.
fn play_on_elsewhere() {
  other = open_tab("/")
  other.click("Go on with the party")
  short_turn(other, 2)
  add_player(other, "Cy")
  other.click("Pass to Cy")
  short_turn(other, 3)
  other.close()
}

// Clicks each of these in turn, if it's there.
fn try_clicks(tab: BrowserTab, labels: [Text]) {
  for label in labels {
    if tab.is_visible(label) { tab.click(label) }
  }
}

fn expect_to_have_given_way(tab: BrowserTab, rows: [Text]) {
  expect standings(tab) == rows and tab.count(css("dialog")) == 0
  expect tab.is_visible(went_on) and tab.is_visible("Go on with the party")
}

test "a pause that was left behind gives way to the latest standings, whatever is tried in it" {
  tab = paused_in_anns_turn()
  play_on_elsewhere()
  try_clicks(tab, [each("Resume", "End my turn here", "Change players or pace")])
  expect_to_have_given_way(tab, latest)
  tab.reload()
  expect standings(tab) == latest and tab.is_visible("Ann is up next, at the gallop.")
  expect not tab.is_visible(went_on)
}

test "a verdict that was left behind changes nothing, and the party goes on from the latest" {
  tab = at_anns_verdict()
  play_on_elsewhere()
  kept = tab.stored(:local, "party")
  if each(true, false) {
    try_clicks(tab, ["Pass to Bo", "Start the parade"])
  } else if tab.is_visible("Add a player") {
    add_player(tab, "Di")
  }

  expect tab.stored(:local, "party") == kept
  expect_to_have_given_way(tab, latest)
  tab.click("Go on with the party")
  expect tab.is_visible("Your turn, Ann") and tab.texts(css(".subject")) == ["Animals"]
  short_turn(tab, 0)
  tab.reload()
  expect standings(tab) == ["1 Cy 3 3", "2 Bo 2 2", "3 Ann 0 1"]
}

test "a look at the party in another tab leaves this one to play on" {
  tab = at_anns_verdict()
  other = open_tab("/")
  if each(true, false) { other.click("Go on with the party") }
  other.close()
  tab.click("Pass to Bo")
  short_turn(tab, 2)
  tab.reload()
  expect standings(tab) == ["1 Bo 2 2", "2 Ann 1 1"]
}

test "a question about wiping the party goes, if the party goes on in another tab meanwhile" {
  tab = at_anns_verdict()
  (opener, yes) =
    each(("Change players or pace", "End the party"), ("Let’s play", "Start a new party"))
  if opener == "Let’s play" { tab.reload() }
  tab.click(opener)
  expect tab.is_visible(yes)
  play_on_elsewhere()
  expect_to_have_given_way(tab, latest)
}

test "a tab that was left behind can still start a new party, once that's agreed" {
  tab = at_anns_verdict()
  play_on_elsewhere()
  tab.click("Let’s play")
  tab.click("Start a new party")
  short_turn(tab, 0)
  tab.reload()
  expect standings(tab) == ["1 Ann 0 0", "– Bo – –"]
}

type Deed = go_on | end_turn | add_player | end_party | reload
data Step { is_first_tab: Bool, deed: Deed?, has_room: Bool? }
type Steps = List<Step> where it.size <= 12

// Does what the screen allows of the deed, or else gets the party on. It leaves no parade running.
fn attempt(tab: BrowserTab, deed: Deed, guest: Str) {
  match deed {
    :reload => tab.reload()
    :end_turn if tab.is_visible("End my turn here") => tab.click("End my turn here")
    :add_player if tab.is_visible("Add a player") => {
      tab.click("Add a player")
      if tab.count(css("#latecomer")) == 1 {
        tab.type("Who’s joining?", guest)
        tab.click("Add")
      }
    }
    :end_party if tab.is_visible("Change players or pace") =>
      try_clicks(tab, ["Change players or pace", "End the party"])
    else => {
      if tab.count(css(".verdict")) == 1 { tab.press("space") }
      try_clicks(tab, ["Start the parade", "Resume"])
      if tab.count(css(".press")) == 1 { play_well(tab, 1) }
      try_clicks(tab, ["Pause"])
    }
  }

  wait(1s)
}

// Each tab has a browser of its own, and the test carries every save across. That way a tab can
// miss one, as a frozen tab does, and one tab's saves can fail while the other's work.
test "whatever two tabs do with one party, only one that has its latest save ever changes it" (
  steps: Steps,
  is_heard: Bool,
) {
  set_time_limit(120s)
  first = paused_in_anns_turn()
  second = open_blank_tab(browser: "second")
  onlooker = open_blank_tab(browser: "onlooker")
  var kept = first.stored(:local, "party")
  for tab in [second, onlooker] {
    for key in ["settings", "party"] { tab.store(:local, key, first.stored(:local, key)) }
    tab.visit("/")
  }

  second.click("Go on with the party")
  var behind: BrowserTab? = none
  for at, step in steps {
    (tab, other) = if step.is_first_tab { (first, second) } else { (second, first) }
    deed = step.deed else :go_on
    is_behind = behind == tab and deed != :reload

    // A tab that has the latest may end the party, and keeping.tests has that.
    if deed == :end_party and not is_behind { continue }
    if is_behind and is_heard { expect tab.is_visible(went_on) }
    tab.set_storage_full(step.has_room == false)
    attempt(tab, deed, "Guest {at}")
    if is_behind {
      expect tab.stored(:local, "party") == kept
      expect_to_have_given_way(tab, standings(onlooker))
    } else {
      expect tab.is_visible("Go on with the party") == (deed == :reload)
    }

    tab.set_storage_full(false)
    if behind == tab { behind = none }
    try_clicks(tab, ["Go on with the party"])
    if tab.stored(:local, "party") != kept {
      kept = tab.stored(:local, "party")
      onlooker.store(:local, "party", kept)
      other.store(:local, "party", kept, is_heard: is_heard)
      behind = other
    }

    // What a verdict shows has been kept, unless it says otherwise.
    if tab.count(css(".verdict")) == 1 and not tab.has_text(css(".honors"), "save the party") {
      expect standings(onlooker) == standings(tab)
    }
  }
}

test "a tab whose own save failed isn't behind for that, but is once another tab has saved" {
  tab = at_anns_verdict()
  tab.set_storage_full(true)
  tab.click("Pass to Bo")
  short_turn(tab, 4)
  tab.hide()
  tab.show()
  expect tab.is_visible("Play round 2")
  tab.set_storage_full(false)
  play_on_elsewhere()
  expect_to_have_given_way(tab, latest)
}

test "a yes to wiping the party does nothing in a tab that slept through later turns" {
  tab = at_anns_verdict()
  (opener, yes) =
    each(("Change players or pace", "End the party"), ("Let’s play", "Start a new party"))
  if opener == "Let’s play" { tab.reload() }
  tab.click(opener)
  kept = tab.stored(:local, "party") else panic("no party was kept")
  tab.store(:local, "party", kept.replace("[1]", "[1,4]"), is_heard: false)
  tab.click(yes)
  expect_to_have_given_way(tab, ["1 Bo 4 4", "2 Ann 1 1"])
}

test "a party that's ended in one tab plays on in another that has it open, and is kept again" {
  tab = at_anns_verdict()
  other = open_tab("/")
  for label in ["Go on with the party", "Pause", "Change players or pace", "End the party"] {
    other.click(label)
  }

  expect standings(other) == []
  tab.click("Pass to Bo")
  short_turn(tab, 2)
  expect standings(other) == ["1 Bo 2 2", "2 Ann 1 1"]
}
