// Whether the big buttons are in view, whatever the names.
import test_tabs { BrowserTab, css }

import ./setup { Setup, at_briefing, first_screen, muted, short_turn }
import ./windows { every_window, is_in_view }

with test_tabs

const long_names: List<Text> = [
  "Bartholomew Featherstonehaugh-Cholmondeley",
  "Wilhelmina Wommersley-Mainwaring",
]

const short_names: List<Text> = ["Christopher", "Alexandra"]

test "on the smallest phones, a kept party's button and “Let’s play” are both whole and in view" {
  set_time_limit(120s)
  (names, turns) = each((short_names, 2), (long_names, 1), (long_names, 2))
  tab = at_briefing(names, setup: Setup { ..muted, has_touch: true })
  for turn in 0..turns {
    if turn > 0 { tab.click(css(".chunky")) }
    short_turn(tab, 1)
  }

  for (width, height) in [(568, 320), (320, 568)] {
    tab.resize(width, height)
    tab.reload()
    for label in ["Go on with the party", "Let’s play"] {
      expect is_in_view(tab.bounding_box(label), width, height)
    }
  }
}

// Nor may the strip that has “Let’s play” cover the parts of a kept party.
fn expect_in_every_window(tab: BrowserTab, parts: Str, count: Int) {
  has_party = tab.count(css(".kept")) == 1
  for (width, height) in every_window() {
    tab.resize(width, height)
    boxes = tab.bounding_boxes(css(parts))
    expect boxes.size == count and boxes.all(box => is_in_view(box, width, height))
    if has_party {
      strip = tab.bounding_box(css(".sign-up"))
      expect boxes.count(box => box.overlaps(strip)) == 1
    }
  }
}

test "on every screen and in every window, the big buttons are in view, whatever the names" {
  set_time_limit(120s)
  (players, letters, has_touch) =
    each((2, 5, false), (2, 200, true), (30, 20, true), (30, 1, false))
  names = List.filled_by(players, at => "{"W".repeat(letters)}{at}")
  tab = first_screen(names, setup: Setup { ..muted, has_touch })
  expect_in_every_window(tab, ".chunky", 1)
  tab.click("Let’s play")
  expect_in_every_window(tab, ".chunky", 1)
  short_turn(tab, 1)
  expect_in_every_window(tab, ".chunky", 1)

  // While the standings here are scrolled to their end, everyone ties in another tab.
  tab.scroll_by(css(".verdict"), 0, 5000)
  kept = tab.stored(:local, "party") else panic("no party was kept")
  tab.store(:local, "party", kept.replace("[1]", "[{names.map(_ => "1").join(",")}]"))
  expect tab.has_text(css("h2"), "tie after round 1")
  expect_in_every_window(tab, ".chunky, .went-on", 3)
}

test "the big buttons of the pause and the instructions are in view in every window" {
  set_time_limit(120s)
  tab = first_screen(["Ann", "Bo"], setup: Setup { ..muted, has_touch: true })
  for label in ["Let’s play", "Start the parade", each("Pause", "How to play")] { tab.click(label) }
  expect_in_every_window(tab, "dialog .chunky", 1)
}
