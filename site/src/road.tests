// Whether the marchers' name tags can be read.
import test_tabs { BrowserTab, css, open_tab, wait }

import ./fakes { FixedSeed, Silence }
import ./player { play_well }
import ./seeds { Seeds }
import ./speakers { Speakers }
import ./windows { every_window }

with test_tabs, Speakers = Silence {}

fn names(tab: BrowserTab) -> List<Text> { tab.texts(css(".name")) }

fn expect_tags_apart(tab: BrowserTab) {
  tags = tab.bounding_boxes(css(".name"))
  for at, tag in tags { expect not tags[..at].any(other => other.overlaps(tag)) }
  expect not tab.overflows_horizontally(css(".name"))
}

test "the tag at the line hides neither of its neighbors" with Seeds = FixedSeed { seed: 2221 } {
  set_time_limit(120s)
  tab = open_tab("/")
  tab.click("Let’s play")
  tab.click("Start the parade")
  play_well(tab, 20)
  wait(500ms)
  expect names(tab)[2..5] == ["red boot in a hat", "yellow duck in a hat", "red clock in a hat"]
  for (width, height) in [(667, 640), (701, 681), (800, 600), (568, 320)] {
    tab.resize(width, height)
    expect_tags_apart(tab)
  }
}

// A tag that hung below the road would be hidden by the bench.
fn expect_whole_tags_in_every_window(tab: BrowserTab) {
  for (width, height) in every_window() {
    tab.resize(width, height)
    expect_tags_apart(tab)
    bench = tab.bounding_box(css(".bench"))
    expect not tab.bounding_boxes(css(".name")).any(tag => tag.overlaps(bench))
  }
}

// The fourth and fifth marchers have the longest name that there is.
test "in every window, the longest tags are whole and apart, before the line, at it and past it"
    with Seeds = FixedSeed { seed: 236137 } {
  set_time_limit(120s)
  (marchers, has_cards) = each((0, false), (3, false), (3, true), (4, false), (5, false))
  tab = open_tab("/")
  if has_cards {
    tab.paste("Who’s playing?", "Ann, Bo,")
    tab.click("Friends shout")
  }

  tab.click("Let’s play")
  tab.click("Start the parade")
  play_well(tab, marchers)
  wait(500ms)
  expect names(tab).count(name => name == "yellow teapot in a hat") >= 2
  expect (tab.count(css(".looking-ahead")) == 1) == has_cards
  expect_whole_tags_in_every_window(tab)
}
