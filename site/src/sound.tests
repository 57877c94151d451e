import test_tabs { css, open_tab, wait }

import ./band
import ./fakes { Silence }
import ./player { blunder, play_well }
import ./setup { on_parade }

with test_tabs, Speakers = Silence {}

test "shouts and outbursts are spoken as they're shown" {
  tab = open_tab("/")
  wait(10s)
  expect Speakers.play.calls.is_empty()
  tab.click("Let’s play")
  tab.click("Start the parade")
  play_well(tab, 3)
  wait(1s)
  shout = tab.texts(css(".shout"))
  blunder(tab)
  expect Speakers.say.calls.map(call => Text(call.args.words))
    == shout + tab.texts(css(".court h2"))
}

test "later shouts are spoken as they're shown too, and an “unless” names its number when it has to" {
  set_time_limit(120s)
  tab = on_parade([])
  var has_named_number = false
  while not has_named_number {
    play_well(tab, 1)
    wait(450ms)
    shout = tab.texts(css(".shout")).first() else continue
    expect Speakers.say.calls.last()?.args.words == shout
    if not shout.starts_with("Unless") { continue }
    has_named_number = shout.ends_with(", then press once!")
    expect has_named_number == (tab.count(css(".effect-twice, .effect-double")) > 0)
  }
}

test "the sound stays off after a reload, until M brings it back" {
  tab = open_tab("/")
  tab.click("Sound")
  tab.reload()
  tab.click("Let’s play")
  tab.click("Start the parade")
  play_well(tab, 5)
  blunder(tab)
  expect Speakers.play.calls.is_empty() and Speakers.say.calls.is_empty()
  tab.press("m")
  tab.click("Carry on")
  expect Speakers.play.calls.size == 1
}

test "holding M down turns the sound off, and not on again" {
  tab = open_tab("/")
  tab.key_down("m")
  tab.key_repeat("m")
  tab.key_up("m")
  expect tab.attribute("Sound", "aria-pressed") == "false"
}

test "the band stops for a ruling, and the gavel is the last thing heard" {
  tab = on_parade([])
  blunder(tab)
  wait(1m)
  expect Speakers.play.calls.last()?.args.notes == band.gavel
}

test "a pause cuts the band off" {
  tab = on_parade([])
  tab.click("Pause")
  wait(1m)
  expect Speakers.hush.calls.size == 1 and Speakers.play.calls.size == 1
}
