// Every test of what's in view, and of what covers what. windows.tests has the windows.
import test_tabs { BoundingBox, BrowserTab, css, wait }

import ./fakes { FixedSeed }
import ./player { answer, blunder, cards, play_well }
import ./seeds { Seeds }
import ./setup {
  Setup, add_player, at_briefing, end_turn, first_screen, muted, on_parade, short_turn, take_turn,
}
import ./windows {
  are_apart, are_clear_of, are_in_view, common_windows, every_window, expect_to_fit, tight_windows,
  windows_of_any_width,
}

with test_tabs

const bartholomew = "Bartholomew Featherstonehaugh-Cholmondeley"
const wilhelmina = "Wilhelmina Wommersley-Mainwaring"

const with_touch = Setup { ..muted, has_touch: true }

// A touch screen has larger controls, so a test that calls this runs with one and without.
fn either_screen() -> Setup { Setup { ..muted, has_touch: each(true, false) } }

// ---- The big buttons, on every screen

test "the button to go on needs no scrolling on any screen, even under seven placards" {
  set_time_limit(120s)
  tab = first_screen([])
  expect_to_fit(tab, "Let’s play", common_windows)
  tab.paste("Who’s playing?", "{bartholomew}, Bo,")
  tab.click("Let’s play")
  expect_to_fit(tab, "Start the parade", common_windows)
  tab.click("Start the parade")
  while tab.count(css(".placard")) < 7 { play_well(tab, 1) }
  expect_to_fit(tab, "Press", common_windows)
  blunder(tab)
  expect_to_fit(tab, "Carry on", common_windows)
  end_turn(tab)
  expect_to_fit(tab, "Pass to Bo", common_windows)
  tab.reload()
  expect_to_fit(tab, "Go on with the party", common_windows)
  expect_to_fit(tab, "Let’s play", common_windows)
}

test "on every screen and in every window, the big buttons are in view, whatever the names" {
  set_time_limit(480s)
  (players, letters, has_touch) =
    each((2, 5, false), (2, 200, true), (30, 20, true), (30, 1, false))
  names = List.filled_by(players, at => "{"W".repeat(letters)}{at}")
  tab = first_screen(names, setup: Setup { ..muted, has_touch })

  // With a name this long in “Who’s playing?”, a small window's first screen scrolls sideways.
  is_too_long = letters == 200
  expect_to_fit(tab, css(".chunky"), every_window, may_scroll_sideways: is_too_long)
  tab.click("Let’s play")
  expect_to_fit(tab, css(".chunky"), every_window)
  short_turn(tab, 1)
  expect_to_fit(tab, css(".chunky"), every_window)

  // While the standings here are scrolled to their end, everyone ties in another tab.
  tab.scroll_by(css(".verdict"), 0, 5000)
  kept = tab.stored(:local, "party") else panic("no party was kept")
  tab.store(:local, "party", kept.replace("[1]", "[{names.map(_ => "1").join(",")}]"))
  expect tab.has_text(css("h2"), "tie after round 1")

  // The strip that has “Let’s play” mustn't cover the other two.
  parts = css(".chunky, .went-on")
  for window in every_window {
    expect_to_fit(tab, parts, [window], parts: 3, may_scroll_sideways: is_too_long)
    strip = tab.bounding_box(css(".sign-up"))
    expect tab.bounding_boxes(parts).count(box => box.overlaps(strip)) == 1
  }
}

test "the big buttons of the pause and the instructions are in view in every window" {
  set_time_limit(120s)
  tab = on_parade(["Ann", "Bo"], setup: with_touch)
  tab.click(each("Pause", "How to play"))
  expect_to_fit(tab, css("dialog .chunky"), every_window)
}

// ---- The first screen

test "the switch and its words are in view, and clear of the other controls" {
  tab = first_screen([], setup: either_screen())
  for window in common_windows {
    expect_to_fit(tab, css(".friends"), [window])
    others = tab.bounding_boxes(css(".sign-up button, .players, #pace-label"))
    expect are_clear_of(tab.bounding_boxes(css(".friends")), others)
    expect not tab.overflows_horizontally(css(".friends"))
  }
}

test "a kept party's button and “Let’s play” are both whole and in view as the page opens" {
  set_time_limit(120s)
  (first, second, turns) = each(
    ("Christopher", "Alexandra", 2),
    (bartholomew, wilhelmina, 1),
    (bartholomew, wilhelmina, 2),
  )
  tab = at_briefing([first, second], setup: with_touch)
  for turn in 0..turns {
    if turn > 0 { tab.click(css(".chunky")) }
    short_turn(tab, 1)
  }

  for (width, height) in common_windows {
    tab.resize(width, height)
    tab.reload()
    for label in ["Go on with the party", "Let’s play"] {
      expect_to_fit(tab, label, [(width, height)])
    }
  }
}

// ---- The parade

// Gets the first `mistakes` marchers wrong, and the rest right. If there are names, the friends
// shout, and pick `card` every time. Any cards for the next marcher are left on show.
fn parade_after(
  marchers: Int,
  setup: Setup,
  mistakes: Int = 0,
  names: [Text] = [],
  card: Str = "1",
) -> BrowserTab {
  tab = on_parade(names, setup: Setup { ..setup, friends_shout: not names.is_empty() })
  for at in 0..marchers {
    if not names.is_empty() { tab.press(card) }
    if at < mistakes {
      blunder(tab)
      tab.click("Carry on")
    } else {
      play_well(tab, 1)
    }
  }

  tab
}

test "every placard's words stay on its board, in a window of any width" {
  set_time_limit(120s)
  tab = on_parade([], setup: muted)
  while tab.count(css(".placard")) < 7 or tab.count(css(".effect-double")) == 0 {
    play_well(tab, 1)
  }

  tab.click("Pause")
  for (width, height) in windows_of_any_width {
    tab.resize(width, height)
    expect not tab.overflows_horizontally(css(".subject, .effect"))
  }
}

// A tag that hung below the road would be hidden by the bench.
fn expect_whole_name_tags(tab: BrowserTab, windows: [(Int, Int)]) {
  for (width, height) in windows {
    tab.resize(width, height)
    tags = tab.bounding_boxes(css(".name"))
    expect are_apart(tags) and are_clear_of(tags, [tab.bounding_box(css(".bench"))])
    expect not tab.overflows_horizontally(css(".name"))
  }
}

test "the tag at the line hides neither of its neighbors" with Seeds = FixedSeed { seed: 2221 } {
  set_time_limit(120s)
  tab = parade_after(20, muted)
  wait(500ms)
  expect tab.texts(css(".name"))[2..5]
    == ["red boot in a hat", "yellow duck in a hat", "red clock in a hat"]
  expect_whole_name_tags(tab, tight_windows)
}

// The fourth and fifth marchers have the longest name that there is.
test "in every window, the longest tags are whole and apart, before the line, at it and past it"
    with Seeds = FixedSeed { seed: 236137 } {
  set_time_limit(120s)
  (marchers, has_cards) = each((0, false), (3, false), (3, true), (4, false), (5, false))
  names: List<Text> = if has_cards { ["Ann", "Bo"] } else { [] }
  tab = parade_after(marchers, muted, names: names)
  wait(500ms)
  expect tab.texts(css(".name")).count(name => name == "yellow teapot in a hat") >= 2
  expect (tab.count(css(".looking-ahead")) == 1) == has_cards
  expect_whole_name_tags(tab, every_window)
}

fn expect_a_clear_view(tab: BrowserTab) {
  needed = css(".bench button, .words, .board, .note, .bubble, [aria-current=true] .name")
  for (width, height) in common_windows {
    tab.resize(width, height)
    expect are_in_view(tab.bounding_boxes(needed), width, height)

    // Each tag is on its own placard and no other, and neither a tag nor the shout hides a word.
    tags = tab.bounding_boxes(css(".note"))
    boards = tab.bounding_boxes(css(".board"))
    words = tab.bounding_boxes(css(".subject, .effect, .friend"))
    for at, own in tab.bounding_boxes(css(".board:has(.note)")) {
      expect boards.filter(board => board.overlaps(tags[at])) == [own]
    }

    expect are_clear_of(tags, words)
    expect are_clear_of(tags + words, [tab.bounding_box(css(".bubble"))])
    expect not tab.overflows_horizontally(css("html, .note, .subject, .effect"))
  }
}

// The next marcher comes with a shout that puts up the seventh placard.
fn expect_a_clear_parade_and_ruling(marchers: Int, presses: Int) {
  tab = parade_after(marchers, either_screen())
  wait(1s)
  expect tab.count(css(".placard")) == 7 and tab.count(css(".shout")) == 1
  expect tab.is_visible("Press")
  expect_a_clear_view(tab)
  answer(tab, presses)
  expect tab.is_visible("Carry on") and tab.count(css(".note")) >= 4
  expect_a_clear_view(tab)
}

// These three are the worst that were found in 2,500 parades.
test "all is in clear view with the longest ruling" with Seeds = FixedSeed { seed: 378 } {
  set_time_limit(120s)
  expect_a_clear_parade_and_ruling(60, 2)
}

test "all is in clear view with a long ruling and five tags" with Seeds = FixedSeed { seed: 2374 } {
  set_time_limit(120s)
  expect_a_clear_parade_and_ruling(44, 2)
}

test "all is in clear view with the longest placard and shout"
    with Seeds = FixedSeed { seed: 1202 } {
  set_time_limit(120s)
  expect_a_clear_parade_and_ruling(51, 4)
}

// ---- The cards and the catches

const three_friends: List<Text> = ["Ann", bartholomew, wilhelmina]

fn expect_a_clear_choice(card: Str, marchers: Int) {
  tab = parade_after(marchers, either_screen(), names: three_friends, card: card)
  wait(1s)
  expect tab.count(css(".placard")) == 6 and cards(tab).size == 3
  coming = ".walker:not(.passed, [aria-current=true])"
  needed = css("header, .chooser h2, .countdown, .choice, .board, {coming} .figure, {coming} .name")
  for window in common_windows {
    expect_to_fit(tab, needed, [window], parts: 20)
    expect tab.bounding_boxes(css(".friend")).count(box => box.width > 40.0 and box.height > 9.0)
      == 5
    expect not tab.overflows_horizontally(css(".chooser h2, .choice, .subject, .effect"))
  }
}

fn expect_a_clear_catch(card: Str, marchers: Int, presses: Int) {
  tab = parade_after(marchers, either_screen(), names: three_friends, card: card)
  tab.press(card)
  answer(tab, presses)
  expect tab.count(css(".placard")) == 7 and tab.count(css(".catch")) == 1
  expect_a_clear_view(tab)
  expect not tab.overflows_horizontally(css(".words"))
}

// These are among the worst that were found in 15,000 parades with friends shouting.
test "all is in clear view with the three longest cards" with Seeds = FixedSeed { seed: 2253 } {
  set_time_limit(120s)
  expect_a_clear_choice("1", 45)
}

test "all is in clear view with long cards and the longest name tags"
    with Seeds = FixedSeed { seed: 2221 } {
  set_time_limit(120s)
  expect_a_clear_choice("3", 50)
}

test "all is in clear view with a catch in a long ruling" with Seeds = FixedSeed { seed: 3646 } {
  set_time_limit(120s)
  expect_a_clear_catch("2", 50, 2)
}

test "all is in clear view with a catch under the tallest placards"
    with Seeds = FixedSeed { seed: 2093 } {
  set_time_limit(120s)
  expect_a_clear_catch("1", 59, 0)
}

// ---- The longest rulings

// Two presses are wrong for the next marcher in each of the parades below.
fn ruling_after(marchers: Int, mistakes: Int, names: [Text] = []) -> BrowserTab {
  tab = parade_after(marchers, with_touch, mistakes: mistakes, names: names)
  if not names.is_empty() { tab.press("1") }
  answer(tab, 2)
  expect tab.is_visible(if mistakes == 2 { "Hear the verdict" } else { "Carry on" })
  tab
}

fn middle(box: BoundingBox) -> F64 { box.x + box.width / 2.0 }

test "a turn's last ruling is in view in a small window, and “Anything” isn't broken"
    with Seeds = FixedSeed { seed: 378 } {
  set_time_limit(120s)
  tab = ruling_after(60, 2)
  expect tab.texts(css(".grounds"))[0].ends_with("Madame Zelda shouted too late for this one.")
  for (width, height) in tight_windows {
    tab.resize(width, height)
    expect are_in_view(tab.bounding_boxes(css(".grounds, .bench button")), width, height)

    // The Mayor's "red" has a line to itself, unless it all fits on one.
    words = tab.bounding_box(css(".placard:first-child .subject"))
    red = tab.bounding_box(css(".placard:first-child mark"))
    expect words.height < 1.5 * red.height or (middle(red) - middle(words)).abs() < 1.0
  }
}

// The ruling covers none of the street, and no word is too wide for its placard.
fn expect_a_whole_ruling_in_every_window(tab: BrowserTab) {
  for (width, height) in every_window {
    tab.resize(width, height)
    ruling = tab.bounding_boxes(css(".words, .bench button"))
    street = tab.bounding_boxes(css(".board, .road, [aria-current=true] .name"))
    expect are_in_view(ruling + street, width, height) and are_clear_of(ruling, street)
    expect not tab.overflows_horizontally(css("html, .words, .note, .subject, .effect"))
  }
}

const longest_names: List<Text> = [bartholomew, wilhelmina, "W ".repeat(50)]

// These are among those that need the most room, in one window or another, in 6,000 parades.
test "a first, second or last ruling is whole in every window"
    with Seeds = FixedSeed { seed: 378 } {
  set_time_limit(480s)
  expect_a_whole_ruling_in_every_window(ruling_after(60, each(0..3)))
}

test "a last ruling under a tall placard is whole in every window"
    with Seeds = FixedSeed { seed: 3222 } {
  set_time_limit(480s)
  expect_a_whole_ruling_in_every_window(ruling_after(56, 2))
}

test "a last ruling with a catch and a farewell is whole in every window"
    with Seeds = FixedSeed { seed: 241 } {
  set_time_limit(480s)
  tab = ruling_after(49, 2, names: longest_names)
  expect tab.count(css(".catch, .farewell")) == 2
  expect_a_whole_ruling_in_every_window(tab)
}

test "a last ruling with a catch and the most words is whole in every window"
    with Seeds = FixedSeed { seed: 571 } {
  set_time_limit(480s)
  tab = ruling_after(86, 2, names: longest_names)
  expect tab.count(css(".catch")) == 1 and tab.count(css(".placard")) == 7
  expect_a_whole_ruling_in_every_window(tab)
}

// ---- The verdict

// A party's first verdict, with a new record and three offenses.
fn first_verdict(names: [Text], points: Int, is_storage_full: Bool = false) -> BrowserTab {
  tab = at_briefing(names, setup: either_screen())
  tab.set_storage_full(is_storage_full)
  take_turn(tab, points)
  expect tab.is_visible("A new record for the march!")
  tab
}

// The score, the honor, the record, any warnings, the big button and “Add a player”.
const verdict_parts = css(".honors :is(h1, p, .chunky), .changes > :first-child")

test "the big button and “Add a player” are in view, and so is all that asks for a name" {
  set_time_limit(120s)
  tab = first_verdict(["Ann", "Bo"], 5)
  expect_to_fit(tab, verdict_parts, common_windows, parts: 5)
  add_player(tab, "bo")
  expect tab.is_visible("That name is in the party already.")
  expect_to_fit(tab, css("dialog :is(label, input, p, button)"), common_windows, parts: 5)
}

test "the big button and “Add a player” stay in view as the standings grow" {
  set_time_limit(120s)
  tab = first_verdict(["Ann", "Bo"], 1)
  for guest in 0..18 { add_player(tab, "Guest {guest}") }
  expect_to_fit(tab, verdict_parts, common_windows, parts: 5)
}

test "the big button and “Add a player” are in view with long names, and with warnings too" {
  set_time_limit(120s)
  is_storage_full = each(false, true)
  tab = first_verdict([bartholomew, wilhelmina], 15, is_storage_full: is_storage_full)
  expect_to_fit(tab, verdict_parts, common_windows, parts: if is_storage_full { 7 } else { 5 })
}
