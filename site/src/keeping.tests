// The party that the browser keeps.
import test_tabs { BrowserTab, css, wait }

import ./player { blunder, is_in_court, play_well, standings }
import ./setup {
  add_player, at_briefing, end_turn, first_screen, muted_gallop, on_parade, short_turn, take_turn,
}

with test_tabs

// Ann has scored 5 and Bo 2.
fn at_cys_briefing() -> BrowserTab {
  tab = at_briefing(["Ann", "Bo", "Cy"], setup: muted_gallop)
  take_turn(tab, 5)
  tab.click("Pass to Bo")
  take_turn(tab, 2)
  tab.click("Pass to Cy")
  tab
}

test "a party outlasts a reload, and goes on at its own pace" {
  tab = at_cys_briefing()
  tab.reload()
  expect standings(tab) == ["1 Ann 5 5", "2 Bo 2 2", "– Cy – –"]
  tab.click("Stroll")
  tab.type("Who’s playing?", "Di")
  tab.click("Go on with the party")
  expect tab.is_visible("Your turn, Cy") and tab.texts(css(".subject")) == ["Anything red"]
  for _ in 0..6 { tab.press("space") }
  wait(2449ms)
  expect not is_in_court(tab)
  wait(1ms)
  expect is_in_court(tab)
}

type Point = mid_parade | third_ruling | verdict

test "a reload ends a turn whose parade had started, with its score so far, and counts it once" {
  set_time_limit(120s)
  point = each(Point.all)
  tab = at_cys_briefing()
  tab.reload()
  tab.click("Go on with the party")
  tab.click("Start the parade")
  play_well(tab, 7)
  for mistakes in 0..(if point == :mid_parade { 0 } else { 3 }) {
    if mistakes > 0 { tab.click("Carry on") }
    blunder(tab)
  }

  if point == :verdict { tab.click("Hear the verdict") }
  for _ in 0..2 {
    tab.reload()
    expect tab.is_visible("Cy leads after round 1")
    expect standings(tab) == ["1 Cy 7 7", "2 Ann 5 5", "3 Bo 2 2"]
  }

  tab.click("Go on with the party")
  expect tab.is_visible("Your turn, Ann") and tab.texts(css(".subject")) == ["Animals"]
}

// `go_on` is whatever gets the party on, and during the parade it's a right answer.
type Step = go_on | blunder | end_turn | reload
type Steps = List<Step?> where it.size <= 16

const guests: List<Text> = ["Ann", "Bo", "Cy"]

// `turns` has the score of each turn whose parade has started, in the order of play.
fn expect_standings(tab: BrowserTab, players: Int, turns: [Int]) {
  var own = List.filled(players, List<Int>())
  for at, points in turns { own[at % players].push(points) }
  rows = List.filled_by(players, at => match (own[at].last(), own[at].max()) {
    (some(latest), some(best)) => "{guests[at]} {latest} {best}"
    else => "{guests[at]} – –"
  })

  expect standings(tab).map(row => row.words().list()[1..].join(" ")).sorted() == rows
}

test "whenever the page is reloaded, each friend keeps just their own scores, and gets one turn a round" (
  steps: Steps,
  is_pair: Bool,
) {
  set_time_limit(120s)
  players = if is_pair { 2 } else { 3 }
  tab = at_briefing(guests[..players], setup: muted_gallop)
  var turns = List<Int>()
  for chosen in steps + [Step.reload] {
    step = chosen else :go_on
    if step == :reload {
      tab.reload()
      expect tab.is_visible("Go on with the party") == not turns.is_empty()
      if not turns.is_empty() { expect_standings(tab, players, turns) }
      tab.click(if turns.is_empty() { "Let’s play" } else { "Go on with the party" })
      expect tab.is_visible("Your turn, {guests[turns.size % players]}")
    } else if tab.is_visible("Start the parade") {
      expect tab.is_visible("Your turn, {guests[turns.size % players]}")
      tab.click("Start the parade")
      turns.push(0)
    } else if tab.count(css(".verdict")) == 1 {
      expect_standings(tab, players, turns)
      wait(1s)
      tab.press("space")
    } else if step == :end_turn {
      end_turn(tab, then_wait: 0s)
    } else if is_in_court(tab) {
      tab.press("space")
    } else if step == :blunder {
      blunder(tab)
    } else {
      play_well(tab, 1)
      turns[turns.size - 1] += 1
    }
  }
}

// Ann has scored 1 and Bo is up, and the page has been reloaded.
fn with_a_kept_party() -> BrowserTab {
  tab = at_briefing(["Ann", "Bo"], setup: muted_gallop)
  short_turn(tab, 1)
  tab.reload()
  tab
}

fn standings_after_reload(tab: BrowserTab) -> List<Text> {
  tab.reload()
  expect tab.is_visible("Go on with the party") == not standings(tab).is_empty()
  standings(tab)
}

test "“Let’s play” asks before it replaces a kept party, and declining keeps it" {
  tab = with_a_kept_party()
  expect tab.is_visible("Bo is up next, at the gallop.")
  tab.click("Let’s play")
  tab.click("Cancel")
  expect standings_after_reload(tab) == ["1 Ann 1 1", "– Bo – –"]
  tab.click("Let’s play")
  tab.click("Start a new party")
  expect tab.is_visible("Your turn, Ann")
  expect standings_after_reload(tab) == []
}

test "“Change players or pace” ends a party for good, once that's agreed" {
  tab = with_a_kept_party()
  for (reply, rows) in [("Cancel", 2), ("End the party", 0)] {
    tab.click("Go on with the party")
    tab.click("Pause")
    tab.click("Change players or pace")
    tab.click(reply)
    expect standings_after_reload(tab).size == rows
  }
}

test "a party that's ended in its first turn goes without a question, and for good" {
  tab = on_parade(["Ann", "Bo"], setup: muted_gallop)
  play_well(tab, 1)
  tab.click("Pause")
  tab.click("Change players or pace")
  expect tab.is_visible("Let’s play") and not tab.is_visible("Go on with the party")
  expect standings_after_reload(tab) == []
}

test "someone who plays alone is neither kept nor asked, and leaves a kept party as it was" {
  _ = with_a_kept_party()
  tab = at_briefing(["Di"], setup: muted_gallop)
  short_turn(tab, 2)
  tab.click("Change players or pace")
  expect standings_after_reload(tab) == ["1 Ann 1 1", "– Bo – –"]
}

test "of two tabs' parties, the one that changed last is kept, and ending the other leaves it" {
  first = at_briefing(["Ann", "Bo"], setup: muted_gallop)
  second = at_briefing(["Cy", "Di"], setup: muted_gallop)
  onlooker = first_screen([], setup: muted_gallop)

  // Both parades are on at once, and the one that started first scores last.
  first.click("Start the parade")
  first.click("Pause")
  second.click("Start the parade")
  play_well(second, 2)
  second.click("Pause")
  expect standings_after_reload(onlooker) == ["1 Cy 2 2", "– Di – –"]
  first.click("Resume")
  play_well(first, 1)
  expect standings(onlooker) == ["1 Ann 1 1", "– Bo – –"]

  second.click("Change players or pace")
  expect standings_after_reload(first) == ["1 Ann 1 1", "– Bo – –"]
}

const unsaved = "This browser couldn’t save the party, so don’t reload the page."

test "a party that can't be saved plays on, and the verdict says so until it has been saved" {
  tab = at_briefing(["Ann", "Bo"], setup: muted_gallop)
  tab.set_storage_full(true)
  short_turn(tab, 1)
  expect tab.is_visible(unsaved)
  tab.click("Pass to Bo")
  tab.click("Start the parade")
  play_well(tab, 2)
  expect not tab.has_text(css("body"), "save")

  tab.set_storage_full(false)
  end_turn(tab, then_wait: 0s)
  expect not tab.is_visible(unsaved)
  expect standings_after_reload(tab) == ["1 Bo 2 2", "2 Ann 1 1"]
}

test "a party is ended for good even when the browser is full, and the next lone player isn't warned" {
  tab = with_a_kept_party()
  tab.click("Go on with the party")
  tab.set_storage_full(true)
  short_turn(tab, 2)
  tab.click("Change players or pace")
  tab.click("End the party")
  expect not tab.is_visible("Go on with the party")
  tab.click("Remove: Bo")
  tab.click("Let’s play")
  short_turn(tab, 0)
  expect tab.is_visible("Play again") and not tab.is_visible(unsaved)
  expect standings_after_reload(tab) == []
}

test "a party that can't be read isn't offered, and a new one starts without a question" {
  readable = `{"id":7,"party":{"names":["Ann","Bo"],"scores":[5]},"pace":"march"}`
  tab = first_screen(["Cy", "Di"], setup: muted_gallop)
  tab.store(:local, "party", readable)
  expect standings_after_reload(tab) == ["1 Ann 5 5", "– Bo – –"]

  (good, bad) = each(
    ("}", ""),
    ("march", "sprint"),
    ("[5]", "[-5]"),
    ("[5]", "[]"),
    ("[5]", "[1e99]"),
    (`"Ann","Bo"`, ""),
    (`"Ann","Bo"`, `"Ann"`),
    ("Bo", "Ann"),
  )
  tab.store(:local, "party", readable.replace(good, bad))
  expect standings_after_reload(tab) == []
  tab.click("Let’s play")
  short_turn(tab, 1)
  expect standings_after_reload(tab) == ["1 Cy 1 1", "– Di – –"]
}

test "a party that was saved with its scores in one list goes on as it stood" {
  tab = first_screen([], setup: muted_gallop)
  party = `{"names":["Ann","Bo","Cy"],"scores":[5,2,7,1],"friends_shout":true,"catches":[2,0,2]}`
  tab.store(:local, "party", `{"id":7,"pace":"march","party":` + party + "}")
  expect standings_after_reload(tab) == ["1 Cy 7 7 2", "2 Ann 1 5 1", "3 Bo 2 2 0"]
  expect tab.is_visible("Round 2 so far")
  tab.click("Go on with the party")
  expect tab.is_visible("Your turn, Bo")
  short_turn(tab, 0)
  expect standings_after_reload(tab) == ["1 Cy 7 7 2", "2 Ann 1 5 1", "3 Bo 0 2 0"]
  expect tab.is_visible("Cy is up next, at the march.")
}

test "a party can't be read if a round is empty, or has a score that can't be anyone's" {
  tab = with_a_kept_party()
  kept = tab.stored(:local, "party") else panic("no party was kept")
  for (rounds, rows) in [
    ("[[1,4],[2]]", 2), ("[]", 0), ("[[1,4],[]]", 0), ("[[1,4,2]]", 0), ("[[-1]]", 0),
  ] {
    tab.store(:local, "party", kept.replace("[[1]]", rounds))
    expect standings_after_reload(tab).size == rows
  }
}

test "a tab that slept through another's turns goes on from the latest" {
  tab = with_a_kept_party()
  kept = tab.stored(:local, "party") else panic("no party was kept")
  tab.hide()
  tab.store(:local, "party", kept.replace("[1]", "[1,4]"), is_heard: false)
  tab.show()
  expect standings(tab) == ["1 Bo 4 4", "2 Ann 1 1"]
  tab.click("Go on with the party")
  expect tab.is_visible("Your turn, Ann")
}

test "a party that was never saved is still owned up to after a trip to another tab, and can be ended" {
  tab = first_screen(["Ann", "Bo"], setup: muted_gallop)
  tab.set_storage_full(true)
  tab.click("Let’s play")
  short_turn(tab, 1)
  tab.hide()
  tab.show()
  expect tab.is_visible(unsaved)
  tab.click("Change players or pace")
  tab.click("End the party")
  expect tab.is_visible("Let’s play") and not tab.is_visible("Go on with the party")
}

// Whether these steps save the party again, after another tab has wiped it.
fn saves(tab: BrowserTab, steps: fn()) -> Bool {
  tab.store(:local, "party", none)
  steps()
  tab.stored(:local, "party") is not none
}

test "a party is saved as a parade starts, at a point, at a turn's end and for a latecomer, and not in between" {
  tab = first_screen(["Ann", "Bo"], setup: muted_gallop)
  expect not saves(tab, () => tab.click("Let’s play"))
  expect saves(tab, () => tab.click("Start the parade"))
  expect saves(tab, () => play_well(tab, 1))
  expect not saves(tab, () => blunder(tab))
  for label in ["Carry on", "Pause", "Resume", "Pause"] {
    expect not saves(tab, () => tab.click(label))
  }

  expect saves(tab, () => tab.click("End my turn here"))
  expect not saves(tab, () => add_player(tab, "Bo"))
  tab.click("Cancel")
  expect saves(tab, () => add_player(tab, "Cy"))
  wait(1s)
  expect not saves(tab, () => tab.click("Pass to Bo"))
}
