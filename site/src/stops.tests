// What stopping the parade does to a marcher's time.
import test_tabs { BrowserTab, open_tab, wait }

import ./player { Silence, is_in_court }
import ./speakers { Speakers }

with test_tabs, Speakers = Silence {}

type Way = pause | help | leave_tab

fn stop_and_resume(tab: BrowserTab, way: Way) {
  match way {
    :pause => tab.press("p")
    :help => tab.press("?")
    :leave_tab => tab.hide()
  }

  wait(20s)
  if way == :leave_tab { tab.show() }
  tab.press("escape")
}

test "at Gallop, a stop every half second buys three seconds in all, and so it does next turn" {
  tab = open_tab("/")
  tab.click("Gallop")
  tab.click("Let’s play")
  for _ in 0..2 {
    tab.click("Start the parade")
    for _ in 0..5 { tab.press("space") }
    for stop in 0..10 {
      wait(500ms)
      stop_and_resume(tab, Way.all[stop % 3])
    }

    wait(440ms)
    expect not is_in_court(tab)
    wait(20ms)
    expect is_in_court(tab)
    tab.click("Pause")
    tab.click("End my turn here")
    wait(1s)
    tab.click("Play again")
  }
}
