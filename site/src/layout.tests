// What's in view on a crowded screen.
import test_tabs { BoundingBox, BrowserTab, css, open_blank_tab, wait }

import ./player { Silence, answer, play_well }
import ./seeds { Seeds }
import ./speakers { Speakers }

with test_tabs, Speakers = Silence {}

data FixedSeed { seed: Int }

FixedSeed is Seeds {
  fn fresh(self) -> Int { @seed }
}

// Plays up to a shout that puts up the seventh placard.
fn crowded_parade(marchers: Int) -> BrowserTab {
  tab = open_blank_tab()
  if each(true, false) { tab.add_touch_screen() }
  tab.visit("/")
  tab.click("Let’s play")
  tab.click("Start the parade")
  play_well(tab, marchers)
  wait(1s)
  expect tab.count(css(".placard")) == 7 and tab.count(css(".shout")) == 1
  tab
}

fn is_in_view(box: BoundingBox, width: Int, height: Int) -> Bool {
  0.0 <= box.x
    and box.x + box.width <= F64(width)
    and 0.0 <= box.y
    and box.y + box.height <= F64(height)
}

const windows: List<(Int, Int)> = [
  (568, 320), (640, 360), (667, 375), (844, 390), (700, 540), (1024, 600), (1280, 640),
  (1920, 1000), (320, 568), (360, 640), (390, 800), (820, 1100),
]

fn expect_a_clear_view(tab: BrowserTab) {
  for (width, height) in windows {
    tab.resize(width, height)
    for box in tab.bounding_boxes(
      css(".bench button, .words, .board, .note, .bubble, [aria-current=true] .name")
    ) {
      expect is_in_view(box, width, height)
    }

    // Each tag is on its own placard and no other, and neither a tag nor the shout hides a word.
    tags = tab.bounding_boxes(css(".note"))
    boards = tab.bounding_boxes(css(".board"))
    words = tab.bounding_boxes(css(".subject, .effect"))
    bubble = tab.bounding_box(css(".bubble"))
    for at, own in tab.bounding_boxes(css(".board:has(.note)")) {
      expect boards.filter(board => board.overlaps(tags[at])) == [own]
      expect not words.any(box => box.overlaps(tags[at]))
    }

    expect not (tags + words).any(box => box.overlaps(bubble))
    expect not tab.overflows_horizontally(css("html, .note, .subject, .effect"))
  }
}

fn expect_a_clear_parade_and_ruling(marchers: Int, presses: Int) {
  tab = crowded_parade(marchers)
  expect tab.is_visible("Press")
  expect_a_clear_view(tab)
  answer(tab, presses)
  expect tab.is_visible("Carry on") and tab.count(css(".note")) >= 4
  expect_a_clear_view(tab)
}

// These three are the worst that were found in 2,500 parades.
test "all is in clear view with the longest ruling" with Seeds = FixedSeed { seed: 378 } {
  set_time_limit(120s)
  expect_a_clear_parade_and_ruling(60, 2)
}

test "all is in clear view with a long ruling and five tags" with Seeds = FixedSeed { seed: 2374 } {
  set_time_limit(120s)
  expect_a_clear_parade_and_ruling(44, 2)
}

test "all is in clear view with the longest placard and shout"
    with Seeds = FixedSeed { seed: 1202 } {
  set_time_limit(120s)
  expect_a_clear_parade_and_ruling(51, 4)
}
