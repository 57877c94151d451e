import test_tabs

import ./setup { at_briefing, take_turn }

test "a whole turn plays through the browser's own speakers" with test_tabs {
  set_time_limit(120s)
  tab = at_briefing([])
  take_turn(tab, 4)
  expect tab.is_visible("You scored 4")
}
