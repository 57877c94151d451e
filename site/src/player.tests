// A player who knows only what's on the screen. It reads the placards and the name tags as English,
// and shares no code with the rules, so it can tell whether the page judges by what it shows.
// Getting to a turn, and from one to the next, is in setup.tests.
import test_tabs { BrowserTab, becomes_true, css, wait }

import ./english { subject_fits }

pub data Placard { at: Int, effect: Text }

// Those in force that fit the marcher at the line, oldest first.
pub fn fitting_placards(tab: BrowserTab) -> List<Placard> {
  name = tab.texts(css(".walker[aria-current=true] .name"))[0]
  ahead = tab.texts(css(".walker.passed .name")).last()
  effects = tab.texts(css(".placard:not(.is-arriving) .effect"))
  var fitting = List<Placard>()
  for at, subject in tab.texts(css(".placard:not(.is-arriving) .subject")) {
    if subject_fits(subject.lower_ascii(), name, ahead) {
      fitting.push(Placard { at, effect: effects[at].lower_ascii() })
    }
  }

  fitting
}

pub fn presses_owed(tab: BrowserTab) -> Int { presses_under(fitting_placards(tab)) }

fn presses_under(placards: [Placard]) -> Int {
  var owed = 0
  for placard in placards {
    owed = match placard.effect {
      "keep still" => 0
      "press once" => 1
      "press twice" => 2
      "count double" => owed * 2
      else => panic("a placard says {placard.effect}")
    }
  }

  owed
}

pub fn score(tab: BrowserTab) -> Int {
  tab.texts(css(".score strong"))[0].to_int() else panic("no score shows")
}

// Each row has a place, a name, and the latest and the best score, and then any catches.
pub fn standings(tab: BrowserTab) -> List<Text> {
  tab.texts(css("tbody td"))
    .chunks(max(tab.count(css("thead th")), 1))
    .map(cells => cells.join(" "))
}

pub fn is_in_court(tab: BrowserTab) -> Bool { tab.count(css(".court")) == 1 }

// Presses this often for the marcher at the line, and waits until it's been judged.
pub fn answer(tab: BrowserTab, presses: Int) {
  before = score(tab)
  for _ in 0..presses { tab.press("space") }
  expect becomes_true(10s, () => score(tab) > before or is_in_court(tab))
}

pub fn play_well(tab: BrowserTab, marchers: Int) {
  for _ in 0..marchers {
    answer(tab, presses_owed(tab))
    expect not is_in_court(tab)
  }
}

// Makes a mistake, and waits until the ruling can be dismissed.
pub fn blunder(tab: BrowserTab) {
  answer(tab, presses_owed(tab) + 1)
  expect is_in_court(tab)
  wait(1s)
}

pub fn cards(tab: BrowserTab) -> List<Text> { tab.texts(css(".choice .cry")) }

// Plays well until a friend has cards, and returns that friend's name.
pub fn play_to_cards(tab: BrowserTab) -> Text {
  while cards(tab).is_empty() { play_well(tab, 1) }
  tab.texts(css(".chooser .who"))[0]
}

// Plays well, while the friends pick the first card each time.
pub fn play_with_friends(tab: BrowserTab, marchers: Int) {
  for _ in 0..marchers {
    tab.press("1")
    play_well(tab, 1)
  }
}

// Who would catch the player for this wrong number of presses, going by the names on the placards.
pub fn expected_catcher(tab: BrowserTab, presses: Int) -> Text? {
  fitting = fitting_placards(tab)
  for placard in reverse fitting {
    name = tab.texts(css(".placard:nth-child({placard.at + 1}) .friend")).first() else continue
    if presses_under(fitting.filter(other => other != placard)) == presses { return name }
  }

  none
}

// A wrong number of presses that some friend would catch, if there is one.
pub fn catchable_answer(tab: BrowserTab) -> Int? {
  owed = presses_owed(tab)
  [0, 1, 2, 4].first_where(
    presses => presses != owed and expected_catcher(tab, presses) is not none
  )
}
