// What stopping the parade does to a marcher's time.
import test_tabs { css, wait }

import ./fakes { Silence }
import ./player { blunder, is_in_court, presses_owed, score }
import ./setup { Screen, Setup, Way, at_briefing, end_turn, on_parade, stop_and_resume }
import ./speakers { Speakers }

with test_tabs, Speakers = Silence {}

test "at Gallop, a stop every half second buys three seconds in all, and so it does next turn" {
  tab = at_briefing([], setup: Setup { pace: "Gallop" })
  for _ in 0..2 {
    tab.click("Start the parade")
    for _ in 0..5 { tab.press("space") }
    for stop in 0..10 {
      wait(500ms)
      stop_and_resume(tab, Way.all[stop % 3])
    }

    wait(440ms)
    expect not is_in_court(tab)
    wait(20ms)
    expect is_in_court(tab)
    end_turn(tab)
    tab.click("Play again")
  }
}

// A stop comes when this many hundredths have gone of the time that the marcher had left.
type Percent = Int where 0 <= it <= 99
data Stop { way: Way, after: Percent }
type Stops = List<Stop> where it.size <= 3

// `beforehand` is a stop at the briefing or the ruling that comes before this marcher, if one does.
data Plan { beforehand: Way?, stops: Stops, is_missed: Bool }

// At March, when nothing stops them. The fourth has the first shout.
const usual_times: List<Int> = [3500, 2438, 2381, 4927]

test "however a turn is stopped, each marcher gets its own time, and a second for each of the turn's first three stops" (
  plans: [Plan; 4],
) {
  set_time_limit(120s)
  tab = at_briefing([])
  var seconds_to_give = 3, mistakes = 0, is_standing = true
  for at, plan in plans {
    var left = usual_times[at]
    if is_standing {
      wait(1s)
      if plan.beforehand is some(way) { stop_and_resume(tab, way) }
      tab.press("space")

      // The band holds the beat after a ruling, unless it's holding it for a shout already.
      if at is 1 | 2 { left += 1000 }
    }

    is_standing = plan.is_missed and mistakes < 2
    for _ in 0..presses_owed(tab) + (if is_standing { 1 } else { 0 }) { tab.press("space") }
    spoken = Speakers.say.calls.size
    for stop in plan.stops {
      marching = (left - 1) * stop.after / 100
      wait(Duration.from_ms(marching))
      stop_and_resume(tab, stop.way)
      left += (if seconds_to_give > 0 { 1000 } else { 0 }) - marching
      seconds_to_give -= 1
    }

    wait(Duration.from_ms(left - 1))
    expect score(tab) == at - mistakes and not is_in_court(tab)
    shouts = if at == 3 { 1 } else { 0 }
    expect tab.count(css(".shout")) == shouts and Speakers.say.calls.size == spoken + shouts
    wait(1ms)
    if is_standing { mistakes += 1 }
    expect score(tab) == at + 1 - mistakes and is_in_court(tab) == is_standing
  }
}

test "after a stop, the ring goes on from what's left, and runs out as the marcher is judged" {
  tab = at_briefing([])
  for _ in 0..6 { tab.press("space") }
  for (whole, gone) in [(4500, 1000), (5500, 2000), (6500, 3000), (6500, 4000)] {
    wait(1s)
    stop_and_resume(tab, :pause)
    expect tab.attribute(css(".timer"), "style")
      == "animation-duration: {whole}ms; animation-delay: -{gone}ms;"
  }

  wait(2490ms)
  expect not is_in_court(tab)
  wait(20ms)
  expect is_in_court(tab)
}

test "after a stop, the band plays just the rest of its bar" {
  tab = on_parade([])
  wait(2s)
  stop_and_resume(tab, :pause)

  // The bar now lasts 4.5 seconds, so its last two counts fall at 2.25 and 3.375.
  notes = Speakers.play.calls.last()?.args.notes else panic("the band never played")
  expect notes.filter(note => note.instrument == :horn).map(note => note.start) == [0.25, 1.375]
}

test "a shout comes 0.4 seconds of marching into its beat, and is spoken once, with stops on both sides" {
  tab = on_parade([])
  for time in usual_times[..3] {
    for _ in 0..presses_owed(tab) { tab.press("space") }
    wait(Duration.from_ms(time))
  }

  for (marching, shouts) in [(0ms, 0), (399ms, 0), (1ms, 1), (0ms, 1), (1s, 1)] {
    wait(marching)
    stop_and_resume(tab, :leave_tab)
    expect tab.count(css(".shout")) == shouts and Speakers.say.calls.size == shouts
  }
}

test "wherever it comes, and after any number of stops, a pause promises just what then happens" {
  set_time_limit(120s)
  screen = each(Screen.briefing, Screen.parade, Screen.ruling, Screen.last_ruling)
  earlier_stops = each(0, 2, 3)
  tab = at_briefing([])
  if screen != :briefing { tab.click("Start the parade") }
  for _ in 0..earlier_stops { stop_and_resume(tab, :help) }
  if screen is :ruling | :last_ruling { blunder(tab) }
  for _ in 0..(if screen == :last_ruling { 2 } else { 0 }) {
    tab.click("Carry on")
    blunder(tab)
  }

  if screen == :parade {
    for _ in 0..5 { tab.press("space") }
    wait(Duration.from_ms(3000 + 1000 * earlier_stops))
  }

  before = tab.screen()
  tab.press("p")
  promise = tab.texts(css("dialog p")).join(" ")
  tab.click("Resume")
  expect promise.contains("parade will wait") == (screen == :briefing)
  expect promise.contains("ruling will wait") == (screen is :ruling | :last_ruling)
  for words in ["marcher", "what was left", "second", "presses so far"] {
    expect promise.contains(words) == (screen == :parade)
  }

  // Half a second was left.
  if screen == :parade {
    expect promise.contains("one second more") != promise.contains("no second added")
    wait(if promise.contains("one second more") { 1499ms } else { 499ms })
    expect tab.screen() == before
    wait(1ms)
    expect is_in_court(tab)
  } else {
    wait(1m)
    expect tab.screen() == before
  }
}
