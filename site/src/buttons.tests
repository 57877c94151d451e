// Whether the big buttons are in view, whatever the names. These use the real speakers, turned off,
// since a page that's being reloaded can't reach a test's fake.
import test_tabs { BrowserTab, css, open_blank_tab }

import ./player { short_turn }
import ./windows { is_in_view }

with test_tabs

const long_names = "Bartholomew Featherstonehaugh-Cholmondeley, Wilhelmina Wommersley-Mainwaring,"

fn signed_up(names: Str, has_touch: Bool) -> BrowserTab {
  tab = open_blank_tab()
  if has_touch { tab.add_touch_screen() }
  tab.store(:local, "settings", `{"has_sound":false}`)
  tab.visit("/")
  tab.paste("Who’s playing?", names)
  tab
}

test "on the smallest phones, a kept party's button and “Let’s play” are both whole and in view" {
  set_time_limit(120s)
  (names, turns) = each(("Christopher, Alexandra,", 2), (long_names, 1), (long_names, 2))
  tab = signed_up(names, true)
  tab.click("Let’s play")
  for turn in 0..turns {
    if turn > 0 { tab.click(css(".chunky")) }
    short_turn(tab, 1)
  }

  for (width, height) in [(568, 320), (320, 568)] {
    tab.resize(width, height)
    tab.reload()
    for label in ["Go on with the party", "Let’s play"] {
      expect is_in_view(tab.bounding_box(label), width, height)
    }
  }
}
