import test_tabs { open_tab }

import ./player { take_turn }

test "a whole turn plays through the browser's own speakers" with test_tabs {
  set_time_limit(120s)
  tab = open_tab("/")
  tab.click("Let’s play")
  take_turn(tab, 4)
  expect tab.is_visible("You scored 4")
}
