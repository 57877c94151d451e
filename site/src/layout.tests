// What's in view on a crowded screen.
import test_tabs { BoundingBox, BrowserTab, css, open_blank_tab, wait }

import ./fakes { FixedSeed, Silence }
import ./player { answer, blunder, cards, play_well }
import ./seeds { Seeds }
import ./setup { add_player, take_turn }
import ./speakers { Speakers }
import ./windows { every_window, is_in_view }

with test_tabs, Speakers = Silence {}

// Plays up to a shout that puts up the seventh placard.
fn crowded_parade(marchers: Int) -> BrowserTab {
  tab = open_blank_tab()
  if each(true, false) { tab.add_touch_screen() }
  tab.visit("/")
  tab.click("Let’s play")
  tab.click("Start the parade")
  play_well(tab, marchers)
  wait(1s)
  expect tab.count(css(".placard")) == 7 and tab.count(css(".shout")) == 1
  tab
}

const common_windows: List<(Int, Int)> = [
  (568, 320), (640, 360), (667, 375), (844, 390), (700, 540), (1024, 600), (1280, 640),
  (1920, 1000), (320, 568), (360, 640), (390, 800), (820, 1100),
]

fn expect_a_clear_view(tab: BrowserTab) {
  for (width, height) in common_windows {
    tab.resize(width, height)
    for box in tab.bounding_boxes(
      css(".bench button, .words, .board, .note, .bubble, [aria-current=true] .name")
    ) {
      expect is_in_view(box, width, height)
    }

    // Each tag is on its own placard and no other, and neither a tag nor the shout hides a word.
    tags = tab.bounding_boxes(css(".note"))
    boards = tab.bounding_boxes(css(".board"))
    words = tab.bounding_boxes(css(".subject, .effect, .friend"))
    bubble = tab.bounding_box(css(".bubble"))
    for at, own in tab.bounding_boxes(css(".board:has(.note)")) {
      expect boards.filter(board => board.overlaps(tags[at])) == [own]
      expect not words.any(box => box.overlaps(tags[at]))
    }

    expect not (tags + words).any(box => box.overlaps(bubble))
    expect not tab.overflows_horizontally(css("html, .note, .subject, .effect"))
  }
}

fn expect_a_clear_parade_and_ruling(marchers: Int, presses: Int) {
  tab = crowded_parade(marchers)
  expect tab.is_visible("Press")
  expect_a_clear_view(tab)
  answer(tab, presses)
  expect tab.is_visible("Carry on") and tab.count(css(".note")) >= 4
  expect_a_clear_view(tab)
}

// These three are the worst that were found in 2,500 parades.
test "all is in clear view with the longest ruling" with Seeds = FixedSeed { seed: 378 } {
  set_time_limit(120s)
  expect_a_clear_parade_and_ruling(60, 2)
}

test "all is in clear view with a long ruling and five tags" with Seeds = FixedSeed { seed: 2374 } {
  set_time_limit(120s)
  expect_a_clear_parade_and_ruling(44, 2)
}

test "all is in clear view with the longest placard and shout"
    with Seeds = FixedSeed { seed: 1202 } {
  set_time_limit(120s)
  expect_a_clear_parade_and_ruling(51, 4)
}

// The friends pick by this key every time.
fn parade_with_friends(key: Str, marchers: Int) -> BrowserTab {
  tab = open_blank_tab()
  if each(true, false) { tab.add_touch_screen() }
  tab.visit("/")
  tab.paste(
    "Who’s playing?",
    "Ann, Bartholomew Featherstonehaugh-Cholmondeley, Wilhelmina Wommersley-Mainwaring,",
  )
  tab.click("Friends shout")
  tab.click("Let’s play")
  tab.click("Start the parade")
  for _ in 0..marchers {
    tab.press(key)
    play_well(tab, 1)
  }

  tab
}

fn expect_a_clear_choice(key: Str, marchers: Int) {
  tab = parade_with_friends(key, marchers)
  wait(1s)
  expect tab.count(css(".placard")) == 6 and cards(tab).size == 3
  coming = ".walker:not(.passed, [aria-current=true])"
  for (width, height) in common_windows {
    tab.resize(width, height)
    boxes = tab.bounding_boxes(
      css("header, .chooser h2, .countdown, .choice, .board, {coming} .figure, {coming} .name")
    )
    expect boxes.size == 20
    for at, box in boxes {
      expect is_in_view(box, width, height)
      expect not boxes[..at].any(other => other.overlaps(box))
    }

    expect tab.bounding_boxes(css(".friend")).count(box => box.width > 40.0 and box.height > 9.0)
      == 5
    expect not tab.overflows_horizontally(css("html, .chooser h2, .choice, .subject, .effect"))
  }
}

fn expect_a_clear_catch(key: Str, marchers: Int, presses: Int) {
  tab = parade_with_friends(key, marchers)
  tab.press(key)
  answer(tab, presses)
  expect tab.count(css(".placard")) == 7 and tab.count(css(".catch")) == 1
  expect_a_clear_view(tab)
  expect not tab.overflows_horizontally(css(".words"))
}

// These are among the worst that were found in 15,000 parades with friends shouting.
test "all is in clear view with the three longest cards" with Seeds = FixedSeed { seed: 2253 } {
  set_time_limit(120s)
  expect_a_clear_choice("1", 45)
}

test "all is in clear view with long cards and the longest name tags"
    with Seeds = FixedSeed { seed: 2221 } {
  set_time_limit(120s)
  expect_a_clear_choice("3", 50)
}

test "all is in clear view with a catch in a long ruling" with Seeds = FixedSeed { seed: 3646 } {
  set_time_limit(120s)
  expect_a_clear_catch("2", 50, 2)
}

test "all is in clear view with a catch under the tallest placards"
    with Seeds = FixedSeed { seed: 2093 } {
  set_time_limit(120s)
  expect_a_clear_catch("1", 59, 0)
}

// Gets the first marchers wrong and the rest right, and then presses this often. Any friends pick
// by `key` every time.
fn ruling_after(mistakes: Int, marchers: Int, presses: Int, key: Str? = none) -> BrowserTab {
  tab = open_blank_tab()
  tab.add_touch_screen()
  tab.visit("/")
  if key is not none {
    tab.paste(
      "Who’s playing?",
      "Bartholomew Featherstonehaugh-Cholmondeley, Wilhelmina Wommersley-Mainwaring, {"W ".repeat(50)},",
    )
    tab.click("Friends shout")
  }

  tab.click("Let’s play")
  tab.click("Start the parade")
  for at in 0..marchers {
    if at < mistakes {
      blunder(tab)
      tab.click("Carry on")
    } else {
      play_well(tab, 1)
    }

    if key is some(card) { tab.press(card) }
  }

  answer(tab, presses)
  expect tab.is_visible(if mistakes == 2 { "Hear the verdict" } else { "Carry on" })
  tab
}

fn middle(box: BoundingBox) -> F64 { box.x + box.width / 2.0 }

test "a turn's last ruling is in view in a small window, and “Anything” isn't broken"
    with Seeds = FixedSeed { seed: 378 } {
  set_time_limit(120s)
  tab = ruling_after(2, 60, 2)
  expect tab.texts(css(".grounds"))[0].ends_with("Madame Zelda shouted too late for this one.")
  for (width, height) in [(568, 521), (600, 540), (640, 550), (700, 540)] {
    tab.resize(width, height)
    for box in tab.bounding_boxes(css(".grounds, .bench button")) {
      expect is_in_view(box, width, height)
    }

    // The Mayor's "red" has a line to itself, unless it all fits on one.
    words = tab.bounding_box(css(".placard:first-child .subject"))
    red = tab.bounding_box(css(".placard:first-child mark"))
    expect words.height < 1.5 * red.height or (middle(red) - middle(words)).abs() < 1.0
  }
}

// The ruling covers none of the street, and no word is too wide for its placard.
fn expect_a_whole_ruling_in_every_window(tab: BrowserTab) {
  for (width, height) in every_window() {
    tab.resize(width, height)
    ruling = tab.bounding_boxes(css(".words, .bench button"))
    street = tab.bounding_boxes(css(".board, .road, [aria-current=true] .name"))
    expect (ruling + street).all(box => is_in_view(box, width, height))
    expect not street.any(box => ruling.any(other => other.overlaps(box)))
    expect not tab.overflows_horizontally(css("html, .words, .note, .subject, .effect"))
  }
}

// These are among those that need the most room, in one window or another, in 6,000 parades.
test "a first, second or last ruling is whole in every window"
    with Seeds = FixedSeed { seed: 378 } {
  set_time_limit(120s)
  expect_a_whole_ruling_in_every_window(ruling_after(each(0..3), 60, 2))
}

test "a last ruling under a tall placard is whole in every window"
    with Seeds = FixedSeed { seed: 3222 } {
  set_time_limit(120s)
  expect_a_whole_ruling_in_every_window(ruling_after(2, 56, 2))
}

test "a last ruling with a catch and a farewell is whole in every window"
    with Seeds = FixedSeed { seed: 241 } {
  set_time_limit(120s)
  tab = ruling_after(2, 49, 2, key: "1")
  expect tab.count(css(".catch, .farewell")) == 2
  expect_a_whole_ruling_in_every_window(tab)
}

test "a last ruling with a catch and the most words is whole in every window"
    with Seeds = FixedSeed { seed: 571 } {
  set_time_limit(120s)
  tab = ruling_after(2, 86, 2, key: "1")
  expect tab.count(css(".catch")) == 1 and tab.count(css(".placard")) == 7
  expect_a_whole_ruling_in_every_window(tab)
}

test "the switch and its words are in view, and clear of the other controls" {
  tab = open_blank_tab()
  if each(true, false) { tab.add_touch_screen() }
  tab.visit("/")
  for (width, height) in common_windows {
    tab.resize(width, height)
    switch = tab.bounding_box(css(".friends"))
    others = tab.bounding_boxes(css(".sign-up button, .players, #pace-label"))
    expect is_in_view(switch, width, height) and not others.any(box => box.overlaps(switch))
    expect not tab.overflows_horizontally(css(".friends"))
  }
}

// A party's first verdict, with a new record and three offenses.
fn first_verdict(names: Str, points: Int, is_storage_full: Bool = false) -> BrowserTab {
  tab = open_blank_tab()
  if each(true, false) { tab.add_touch_screen() }
  tab.visit("/")
  tab.paste("Who’s playing?", names)
  tab.click("Let’s play")
  tab.set_storage_full(is_storage_full)
  take_turn(tab, points)
  expect tab.is_visible("A new record for the march!")
  tab
}

fn expect_in_view_and_apart(tab: BrowserTab, parts: Str, count: Int) {
  for (width, height) in common_windows {
    tab.resize(width, height)
    boxes = tab.bounding_boxes(css(parts))
    expect boxes.size == count and not tab.overflows_horizontally(css("html"))
    for at, box in boxes {
      expect is_in_view(box, width, height)
      expect not boxes[..at].any(other => other.overlaps(box))
    }
  }
}

// The score, the honor, the record, any warnings, the big button and “Add a player”.
const verdict_parts = ".honors :is(h1, p, .chunky), .changes > :first-child"

test "the big button and “Add a player” are in view, and so is all that asks for a name" {
  set_time_limit(120s)
  tab = first_verdict("Ann, Bo,", 5)
  expect_in_view_and_apart(tab, verdict_parts, 5)
  add_player(tab, "bo")
  expect tab.is_visible("That name is in the party already.")
  expect_in_view_and_apart(tab, "dialog :is(label, input, p, button)", 5)
}

test "the big button and “Add a player” stay in view as the standings grow" {
  set_time_limit(120s)
  tab = first_verdict("Ann, Bo,", 1)
  for guest in 0..18 { add_player(tab, "Guest {guest}") }
  expect_in_view_and_apart(tab, verdict_parts, 5)
}

test "the big button and “Add a player” are in view with long names, and with warnings too" {
  set_time_limit(120s)
  is_storage_full = each(false, true)
  names = "Bartholomew Featherstonehaugh-Cholmondeley, Wilhelmina Wommersley-Mainwaring,"
  tab = first_verdict(names, 15, is_storage_full: is_storage_full)
  expect_in_view_and_apart(tab, verdict_parts, if is_storage_full { 7 } else { 5 })
}
