// The party that the browser keeps. These use the real speakers, turned off, since a page that's
// being reloaded can't reach a test's fake.
import test_tabs { BrowserTab, css, open_blank_tab, wait }

import ./player { blunder, is_in_court, play_well, standings, take_turn }

with test_tabs

fn first_screen(names: [Text]) -> BrowserTab {
  tab = open_blank_tab()
  listed = names.map(name => "\"{name}\"").join(",")
  tab.store(:local, "settings", `{"pace":"gallop","has_sound":false,"names":[` + listed + "]}")
  tab.visit("/")
  tab
}

// Ann has scored 5 and Bo 2.
fn at_cys_briefing() -> BrowserTab {
  tab = first_screen(["Ann", "Bo", "Cy"])
  tab.click("Let’s play")
  take_turn(tab, 5)
  tab.click("Pass to Bo")
  take_turn(tab, 2)
  tab.click("Pass to Cy")
  tab
}

test "a party outlasts a reload, and goes on at its own pace" {
  tab = at_cys_briefing()
  tab.reload()
  expect standings(tab) == ["1 Ann 5 5", "2 Bo 2 2", "– Cy – –"]
  tab.click("Stroll")
  tab.type("Who’s playing?", "Di")
  tab.click("Go on with the party")
  expect tab.is_visible("Your turn, Cy") and tab.texts(css(".subject")) == ["Anything red"]
  for _ in 0..6 { tab.press("space") }
  wait(2449ms)
  expect not is_in_court(tab)
  wait(1ms)
  expect is_in_court(tab)
}

type Point = mid_parade | third_ruling | verdict

test "a reload ends a turn whose parade had started, with its score so far, and counts it once" {
  set_time_limit(120s)
  point = each(Point.all)
  tab = at_cys_briefing()
  tab.reload()
  tab.click("Go on with the party")
  tab.click("Start the parade")
  play_well(tab, 7)
  for mistakes in 0..(if point == :mid_parade { 0 } else { 3 }) {
    if mistakes > 0 { tab.click("Carry on") }
    blunder(tab)
  }

  if point == :verdict { tab.click("Hear the verdict") }
  for _ in 0..2 {
    tab.reload()
    expect tab.is_visible("Cy leads after round 1")
    expect standings(tab) == ["1 Cy 7 7", "2 Ann 5 5", "3 Bo 2 2"]
  }

  tab.click("Go on with the party")
  expect tab.is_visible("Your turn, Ann") and tab.texts(css(".subject")) == ["Animals"]
}

// `go_on` is whatever gets the party on, and during the parade it's a right answer.
type Step = go_on | blunder | end_turn | reload
type Steps = List<Step?> where it.size <= 16

const guests: List<Text> = ["Ann", "Bo", "Cy"]

// `turns` has the score of each turn whose parade has started, in the order of play.
fn expect_standings(tab: BrowserTab, players: Int, turns: [Int]) {
  var own = List.filled(players, List<Int>())
  for at, points in turns { own[at % players].push(points) }
  rows = List.filled_by(players, at => match (own[at].last(), own[at].max()) {
    (some(latest), some(best)) => "{guests[at]} {latest} {best}"
    else => "{guests[at]} – –"
  })

  expect standings(tab).map(row => row.words().list()[1..].join(" ")).sorted() == rows
}

test "whenever the page is reloaded, each friend keeps just their own scores, and gets one turn a round" (
  steps: Steps,
  is_pair: Bool,
) {
  set_time_limit(120s)
  players = if is_pair { 2 } else { 3 }
  tab = first_screen(guests[..players])
  tab.click("Let’s play")
  var turns = List<Int>()
  for chosen in steps + [Step.reload] {
    step = chosen else :go_on
    if step == :reload {
      tab.reload()
      expect tab.is_visible("Go on with the party") == not turns.is_empty()
      if not turns.is_empty() { expect_standings(tab, players, turns) }
      tab.click(if turns.is_empty() { "Let’s play" } else { "Go on with the party" })
      expect tab.is_visible("Your turn, {guests[turns.size % players]}")
    } else if tab.is_visible("Start the parade") {
      expect tab.is_visible("Your turn, {guests[turns.size % players]}")
      tab.click("Start the parade")
      turns.push(0)
    } else if tab.count(css(".verdict")) == 1 {
      expect_standings(tab, players, turns)
      wait(1s)
      tab.press("space")
    } else if step == :end_turn {
      tab.click("Pause")
      tab.click("End my turn here")
    } else if is_in_court(tab) {
      tab.press("space")
    } else if step == :blunder {
      blunder(tab)
    } else {
      play_well(tab, 1)
      turns[turns.size - 1] += 1
    }
  }
}
