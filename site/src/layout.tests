// What's in view on a crowded screen.
import test_tabs { BoundingBox, BrowserTab, css, open_tab, wait }

import ./player { Silence, answer, play_well }
import ./seeds { Seeds }
import ./speakers { Speakers }

with test_tabs, Speakers = Silence {}

data FixedSeed { seed: Int }

FixedSeed is Seeds {
  fn fresh(self) -> Int { @seed }
}

// Plays up to a shout that puts up the seventh placard.
fn crowded_parade(marchers: Int) -> BrowserTab {
  tab = open_tab("/")
  tab.click("Let’s play")
  tab.click("Start the parade")
  play_well(tab, marchers)
  wait(1s)
  expect tab.count(css(".placard")) == 7 and tab.count(css(".shout")) == 1
  tab
}

fn is_in_view(box: BoundingBox, width: Int, height: Int) -> Bool {
  0.0 <= box.x
    and box.x + box.width <= F64(width)
    and 0.0 <= box.y
    and box.y + box.height <= F64(height)
}

test "on a small phone on its side, the big button and a long ruling are in view"
    with Seeds = FixedSeed { seed: 2374 } {
  set_time_limit(120s)
  tab = crowded_parade(44)
  tab.resize(568, 320)
  expect is_in_view(tab.bounding_box("Press"), 568, 320)
  answer(tab, 2)
  for part in ["Carry on", css(".grounds"), css(".is-arriving .note")] {
    expect is_in_view(tab.bounding_box(part), 568, 320)
  }
}

test "on a small upright phone, a tag stays off the placard above its own"
    with Seeds = FixedSeed { seed: 2374 } {
  set_time_limit(120s)
  tab = crowded_parade(44)
  answer(tab, 2)
  tab.resize(360, 640)
  tag = tab.bounding_box(css(".is-upheld .note"))
  expect tab.bounding_boxes(css(".board")).count(board => board.overlaps(tag)) == 1
}
