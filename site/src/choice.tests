// What the page does while a friend chooses a shout.
import test_tabs { BrowserTab, css, wait }

import ./fakes { Silence }
import ./player { cards, is_in_court, play_to_cards, play_well, presses_owed, score }
import ./setup { Setup, Way, end_turn, on_parade, stop_for_a_minute }
import ./speakers { Speakers }

with test_tabs, Speakers = Silence {}

const guests: List<Text> = ["Ann", "Bo", "Cy"]
const with_friends = Setup { friends_shout: true }

fn seconds_left(tab: BrowserTab) -> Text { tab.texts(css(".countdown"))[0] }

const second_card = css(".choice:nth-child(2)")

// The marcher at the line is answered rightly, and has to be judged after just this long.
fn expect_a_point_after(tab: BrowserTab, time: Duration) {
  before = score(tab)
  for _ in 0..presses_owed(tab) { tab.press("space") }
  wait(time - 1ms)
  expect score(tab) == before
  wait(1ms)
  expect score(tab) == before + 1 and not is_in_court(tab)
}

test "Bo picks the shout for Ann's fourth marcher, which then gets its whole time under the old rule" {
  tab = on_parade(guests, setup: with_friends)
  play_well(tab, 3)
  offered = cards(tab)
  expect tab.texts(css(".chooser h2")) == ["Bo’s shout!"] and seconds_left(tab) == "8"
  expect tab.texts(css(".numeral")) == ["1", "2", "3"] and tab.count(css(".timer")) == 0
  for _ in 0..2 { tab.press("space") }
  wait(3s)
  expect tab.count(css(".tally, .shout")) == 0 and cards(tab) == offered
  tab.press("2")
  expect tab.texts(css(".shout")) == [offered[1]] and cards(tab).is_empty()
  expect tab.texts(css(".is-arriving .friend")) == ["Bo"] and tab.count(css(".tally")) == 0
  expect_a_point_after(tab, 4927ms)
  expect Speakers.say.calls.map(call => Text(call.args.words)) == [offered[1]]
}

fn choosers(tab: BrowserTab, shouts: Int) -> List<Text> {
  var names = List<Text>()
  for _ in 0..shouts {
    names.push(play_to_cards(tab))
    tab.press("1")
  }

  names
}

test "the shouts go round the waiting friends, from the one after the player in each turn" {
  tab = on_parade(guests, setup: with_friends)
  expect choosers(tab, 4) == ["Bo", "Cy", "Bo", "Cy"]

  // A turn can be ended at the cards.
  expect play_to_cards(tab) == "Bo"
  end_turn(tab, then_wait: 1m)
  tab.click("Pass to Bo")
  tab.click("Start the parade")
  expect choosers(tab, 3) == ["Cy", "Ann", "Cy"]
}

test "with two players, the other gets every shout, and several placards bear their name" {
  tab = on_parade(guests[..2], setup: with_friends)
  expect choosers(tab, 3) == ["Bo", "Bo", "Bo"]
  expect tab.texts(css(".friend")) == ["Bo", "Bo", "Bo"]
}

// A card's key does nothing meanwhile.
fn stop_at_the_cards(tab: BrowserTab, way: Way) {
  stop_for_a_minute(tab, way)
  tab.press("1")
  if way != :help {
    expect tab.texts(css("dialog p"))
      == ["The same cards will be waiting, and the countdown will go on from where it stopped."]
  }

  tab.press("escape")
}

test "a stop freezes the countdown and costs Ann no extra second, and Bo's missed go is nobody's shout" {
  way = each(Way.all)
  tab = on_parade(guests, setup: with_friends)
  play_well(tab, 3)
  offered = cards(tab)
  wait(500ms)
  tab.click(second_card)
  wait(4500ms)
  stop_at_the_cards(tab, way)
  expect cards(tab) == offered and seconds_left(tab) == "3"
  wait(2999ms)
  expect cards(tab) == offered and seconds_left(tab) == "1"
  wait(1ms)
  expect tab.texts(css(".shout")) == [offered[0]] and tab.count(css(".friend")) == 0
  expect Speakers.say.calls.map(call => Text(call.args.words)) == [offered[0]]
  expect_a_point_after(tab, 4927ms)

  expect play_to_cards(tab) == "Cy" and seconds_left(tab) == "8"
  tab.press("1")
  for stop in 0..4 {
    tab.press("p")
    expect tab.has_text(css("dialog"), "one second more") == (stop < 3)
    tab.press("escape")
  }
}

// A stop comes when this many hundredths have gone of what was left of the countdown.
type Percent = Int where 0 <= it <= 99
type Stops = List<(Way, Percent)> where it.size <= 4

test "at any pace and however it's stopped, the countdown lasts eight seconds, and the marcher then gets its usual time" (
  stops: Stops,
  which: u8,
) {
  set_time_limit(120s)
  (pace, usual_time) = [("Stroll", 7390ms), ("March", 4927ms), ("Gallop", 3448ms)][which % 3]
  tab = on_parade(guests, setup: Setup { ..with_friends, pace })
  play_well(tab, 3)
  var left = 8000
  for (way, percent) in stops {
    gone = (left - 1) * percent / 100
    wait(Duration.from_ms(gone))
    left -= gone
    stop_at_the_cards(tab, way)
    expect seconds_left(tab) == "{left.ceil_div(1000)}"
  }

  wait(Duration.from_ms(left - 1))
  expect not cards(tab).is_empty()
  wait(1ms)
  expect_a_point_after(tab, usual_time)
}

test "Space, Enter and other keys neither pick nor press, even with the focus on a card" {
  tab = on_parade(guests, setup: with_friends)
  play_well(tab, 3)
  offered = cards(tab)
  wait(2s)
  for key in ["space", "enter", "shift+enter", "0", "4", "ctrl+1", "alt+2"] {
    tab.press(key)
    tab.press_in(second_card, key)
  }

  expect cards(tab) == offered and tab.count(css(".tally")) == 0
  tab.press("3")
  tab.press("enter")
  expect tab.texts(css(".shout")) == [offered[2]] and tab.texts(css(".tally")) == ["1"]
}

test "a finger that lands in the cards' first second picks nothing, and a friend's double tap isn't a press" {
  tab = on_parade(guests, setup: with_friends)
  play_well(tab, 3)
  offered = cards(tab)
  wait(500ms)
  tab.tap(second_card)
  wait(450ms)
  tab.finger_down(second_card, 20, 20)
  wait(100ms)
  tab.finger_up()
  expect cards(tab) == offered
  tab.tap(second_card)
  wait(150ms)
  tab.tap("Press")
  expect tab.texts(css(".shout")) == [offered[1]] and tab.count(css(".tally")) == 0
}
