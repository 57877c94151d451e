import test_tabs { BrowserTab, css, open_tab }

import ./player { blunder, play_well }
import ./setup { end_turn }

with test_tabs

const windows: List<(Int, Int)> = [
  (1920, 1000), (1280, 640), (820, 1100), (360, 640), (844, 390), (568, 320),
]

fn expect_to_fit(tab: BrowserTab, lowest: Str) {
  for (width, height) in windows {
    tab.resize(width, height)
    box = tab.bounding_box(lowest)
    expect not tab.overflows_horizontally(css("html"))
    expect box.y + box.height <= F64(height)
  }
}

test "the button to go on needs no scrolling on any screen, even under seven placards" {
  set_time_limit(120s)
  tab = open_tab("/")
  expect_to_fit(tab, "Let’s play")
  tab.paste("Who’s playing?", "Bartholomew Featherstonehaugh-Cholmondeley, Bo,")
  tab.click("Let’s play")
  expect_to_fit(tab, "Start the parade")
  tab.click("Start the parade")
  while tab.count(css(".placard")) < 7 { play_well(tab, 1) }
  expect_to_fit(tab, "Press")
  blunder(tab)
  expect_to_fit(tab, "Carry on")
  end_turn(tab)
  expect_to_fit(tab, "Pass to Bo")
  tab.reload()
  expect_to_fit(tab, "Go on with the party")
  expect_to_fit(tab, "Let’s play")
}

test "every placard's words stay on its board, in a window of any width" {
  set_time_limit(120s)
  tab = open_tab("/")
  tab.click("Let’s play")
  tab.click("Start the parade")
  while tab.count(css(".placard")) < 7 or tab.count(css(".effect-double")) == 0 {
    play_well(tab, 1)
  }

  tab.click("Pause")
  for width in [320, 360, 568, 600, 667, 700, 800, 900, 1024, 1920] {
    for height in [320, 540, 600, 1000] {
      tab.resize(width, height)
      expect not tab.overflows_horizontally(css(".subject, .effect"))
    }
  }
}

test "clicking, typing and reloading at random never breaks the page" {
  set_time_limit(120s)
  tab = open_tab("/")
  tab.run_random_steps(100)
}
