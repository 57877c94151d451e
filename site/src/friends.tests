// What the browser keeps when friends shout.
import test_tabs { BrowserTab, css, open_tab, wait }

import ./player {
  answer, cards, catchable_answer, expected_catcher, play_to_cards, play_well, play_with_friends,
  presses_owed, standings,
}
import ./setup { Setup, end_turn, first_screen, muted, on_parade }

with test_tabs

const guests: List<Text> = ["Ann", "Bo", "Cy"]
const with_friends = Setup { ..muted, friends_shout: true }

test "the switch is off at first and is remembered, and a party keeps the setting that it began with" {
  began_on = each(true, false)
  tab = first_screen(guests, setup: muted)
  expect not tab.is_checked("Friends shout")
  if began_on { tab.click("Friends shout") }
  tab.click("Let’s play")
  tab.click("Start the parade")
  tab.reload()
  expect tab.is_checked("Friends shout") == began_on
  tab.click("Friends shout")
  tab.click("Go on with the party")
  tab.click("Start the parade")
  play_well(tab, 3)
  expect tab.texts(css(".chooser .who")) == (if began_on { ["Cy"] } else { [] })
}

test "a party and settings that were saved before there was a switch go on as they did" {
  tab = open_tab("/")
  tab.store(:local, "settings", `{"names":["Di"],"pace":"gallop","has_sound":false}`)
  tab.store(:local, "party", `{"id":7,"party":{"names":["Ann","Bo"],"scores":[5]},"pace":"march"}`)
  tab.reload()
  expect not tab.is_checked("Friends shout") and tab.is_visible("Remove: Di")
  tab.click("Friends shout")
  tab.click("Go on with the party")
  tab.click("Start the parade")
  play_well(tab, 6)
  end_turn(tab)
  expect tab.is_visible("A new record for the march!") and not tab.is_visible("Catches")
}

test "a turn with friends shouting sets no record, but playing alone with the switch on does" {
  tab = first_screen(guests[..2], setup: with_friends)
  tab.store(:local, "records", `[{"pace":"march","name":"Di","score":5}]`)
  tab.click("Let’s play")
  tab.click("Start the parade")
  play_with_friends(tab, 12)
  end_turn(tab)
  expect tab.texts(css("h1")) == ["Ann scored 12"] and tab.count(css(".rosette")) == 0
  expect tab.is_visible("Catches")
  tab.reload()
  expect tab.is_visible("Record: 5 (Di)") and tab.is_checked("Friends shout")

  tab.click("Remove: Bo")
  tab.click("Let’s play")
  tab.click("Start the parade")
  for _ in 0..8 {
    expect cards(tab).is_empty()
    play_well(tab, 1)
  }

  end_turn(tab)
  expect tab.count(css(".rosette")) == 1 and not tab.is_visible("Catches")
  tab.reload()
  expect tab.is_visible("Record: 8 (Ann)")
}

// Only Bo's placard is up before the eighth marcher, and it may change the seventh's answer.
fn with_a_catch_at_six() -> BrowserTab {
  tab = on_parade(guests, setup: with_friends)
  play_with_friends(tab, 6)
  while catchable_answer(tab) is none {
    tab.click("Pause")
    tab.click("Change players or pace")
    tab.click("Let’s play")
    tab.click("Start the parade")
    play_with_friends(tab, 6)
  }

  answer(tab, catchable_answer(tab) else panic("the loop found one"))
  tab
}

test "a catch outlasts two reloads at its ruling, and doesn't part equals" {
  tab = with_a_catch_at_six()
  expect tab.texts(css(".court .catch")) == ["Caught by Bo!"]
  for _ in 0..2 {
    tab.reload()
    expect standings(tab) == ["1 Ann 6 6 0", "– Bo – – 1", "– Cy – – 0"]
  }

  tab.click("Friends shout")
  tab.click("Go on with the party")
  tab.click("Start the parade")
  expect play_to_cards(tab) == "Cy"
  play_with_friends(tab, 3)
  end_turn(tab)
  expect standings(tab) == ["1 Ann 6 6 0", "1 Bo 6 6 1", "– Cy – – 0"]
}

test "the verdict repeats each ruling with its catch, or without one" {
  tab = with_a_catch_at_six()
  caught = tab.texts(css(".finding, .grounds, .catch")).join(" ")
  wait(1s)
  tab.click("Carry on")
  tab.press("1")
  answer(tab, 5)
  uncaught = tab.texts(css(".finding, .grounds, .catch")).join(" ")
  end_turn(tab)
  expect tab.texts(css("li")) == [caught, uncaught]
  expect caught.ends_with(". Caught by Bo!") and not uncaught.contains("Caught")
  expect standings(tab) == ["1 Ann 6 6 0", "– Bo – – 1", "– Cy – – 0"]
}

// An episode is some marchers, a shout, a mistake that's a catch if it can be, and then its sequel.
type Sequel = carry_on | end_turn | reload_at_ruling | reload_at_cards | reload_at_verdict
data Episode { marchers: u8, misses_a_go: Bool, sequel: Sequel }
type Episodes = List<Episode> where it.size <= 4

fn expect_catches(tab: BrowserTab, catchers: [Text]) {
  for row in standings(tab) {
    cells = row.words().list()
    expect cells[4] == "{catchers.count(name => name == cells[1])}"
  }

  expect standings(tab).size == 3
}

test "each ruling names the friend that the placards point to, and no reload loses, repeats or moves a catch" (
  episodes: Episodes,
) {
  set_time_limit(120s)
  tab = on_parade(guests, setup: with_friends)
  var catchers = List<Text>()
  for episode in episodes {
    play_with_friends(tab, Int(episode.marchers % 8))
    _ = play_to_cards(tab)
    if episode.misses_a_go { wait(8s) }
    play_with_friends(tab, 1)
    for _ in 0..3 {
      if catchable_answer(tab) is none { play_with_friends(tab, 1) }
    }

    tab.press("1")
    presses = catchable_answer(tab) else (if presses_owed(tab) == 0 { 1 } else { 0 })
    expected = expected_catcher(tab, presses)
    answer(tab, presses)
    expect tab.texts(css(".catch")).first() == expected.map(name => "Caught by {name}!")
    expect expected != tab.texts(css(".player"))[0]
    if expected is some(name) { catchers.push(name) }

    wait(1s)
    if episode.sequel is :carry_on | :reload_at_cards and tab.is_visible("Carry on") {
      tab.click("Carry on")
      if episode.sequel == :carry_on { continue }
      _ = play_to_cards(tab)
    }

    if episode.sequel is :end_turn | :reload_at_verdict { end_turn(tab) }
    if episode.sequel != :end_turn { tab.reload() }
    expect_catches(tab, catchers)
    tab.click(css(".honors .chunky, .summary .chunky"))
    tab.click("Start the parade")
  }

  tab.reload()
  expect_catches(tab, catchers)
}

test "a party with a catch for somebody who isn't in it can't be read" {
  tab = first_screen(guests, setup: muted)
  for (catcher, rows) in [(1, 2), (2, 0), (-1, 0)] {
    party = `{"names":["Ann","Bo"],"scores":[5],"friends_shout":true,"catches":[` + "{catcher}]}"
    tab.store(:local, "party", `{"id":7,"pace":"march","party":` + party + "}")
    tab.reload()
    expect standings(tab).size == rows
  }
}
