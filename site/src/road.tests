// Whether the marchers' name tags can be read.
import test_tabs { BrowserTab, css, open_tab, wait }

import ./player { Silence, play_well }
import ./speakers { Speakers }
import ./seeds { Seeds }
import ./windows { FixedSeed }

with test_tabs, Speakers = Silence {}

fn names(tab: BrowserTab) -> List<Text> { tab.texts(css(".name")) }

fn expect_tags_apart(tab: BrowserTab) {
  tags = tab.bounding_boxes(css(".name"))
  for at, tag in tags { expect not tags[..at].any(other => other.overlaps(tag)) }
  expect not tab.overflows_horizontally(css(".name"))
}

test "the tag at the line hides neither of its neighbors" with Seeds = FixedSeed { seed: 2221 } {
  set_time_limit(120s)
  tab = open_tab("/")
  tab.click("Let’s play")
  tab.click("Start the parade")
  play_well(tab, 20)
  wait(500ms)
  expect names(tab)[2..5] == ["red boot in a hat", "yellow duck in a hat", "red clock in a hat"]
  for (width, height) in [(667, 640), (701, 681), (800, 600), (568, 320)] {
    tab.resize(width, height)
    expect_tags_apart(tab)
  }
}
