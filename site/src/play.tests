import test_tabs { BrowserTab, css, open_tab, role, wait }

import ./fakes { Silence }
import ./player { answer, blunder, fitting_placards, is_in_court, play_well, presses_owed, score }
import ./setup { Screen, arrive_at, at_briefing, on_parade, settle_at }
import ./speakers { Speakers }

with test_tabs, Speakers = Silence {}

fn names(tab: BrowserTab) -> List<Text> { tab.texts(css(".walker .name")) }

test "the parade waits for the player, under the Mayor's one instruction" {
  tab = at_briefing([])
  lined_up = names(tab)
  wait(1m)
  expect names(tab) == lined_up and lined_up.size == 5 and score(tab) == 0
  expect tab.texts(css(".placard")) == ["Anything red press once The Mayor"]
}

test "someone who obeys the placards is never ruled against" {
  set_time_limit(120s)
  tab = on_parade([])
  play_well(tab, 90)
  expect score(tab) == 90 and tab.count(css(".placard")) >= 6
  expect tab.count(css(".mark")) == 3 and tab.count(css(".mark.wrong")) == 0
}

test "the mouse, a finger, Space and Enter each press once" {
  tab = on_parade([])
  wait(1s)
  tab.click("Press")
  expect tab.texts(css(".tally")) == ["1"]
  tab.tap("Press")
  expect tab.texts(css(".tally")) == ["2"]
  tab.press("space")
  expect tab.texts(css(".tally")) == ["3"]
  tab.press("enter")
  expect tab.texts(css(".tally")) == ["4"]
}

test "the Space that starts the parade isn't a press, and holding it down is only one" {
  tab = at_briefing([])
  tab.press("space")
  expect tab.is_visible("Press") and tab.count(css(".tally")) == 0
  tab.key_down("space")
  for _ in 0..3 { tab.key_repeat("space") }
  tab.key_up("space")
  expect tab.texts(css(".tally")) == ["1"]
}

// The controls, the presses and the settings, once the key has been down for over a second.
fn after_holding(key: Str, screen: Screen, repeats: Int) -> (List<Text>, Text?) {
  tab = open_tab("/", browser: "{repeats} repeats")
  settle_at(tab, screen)
  tab.key_down(key)
  wait(1200ms)
  for _ in 0..repeats { tab.key_repeat(key) }
  tab.key_up(key)
  (tab.texts(css("button, .tally")), tab.stored(:local, "settings"))
}

test "on every screen, a key that's held down does just what one press of it does" {
  set_time_limit(120s)
  screen = each(Screen.all.filter(it => it is not :cards | :early_verdict))
  key = each("space", "enter", "p", "m", "?")
  expect after_holding(key, screen, 3) == after_holding(key, screen, 0)
}

test "whenever a dialog is opened and closed, Space and Enter still work the screen's button" {
  set_time_limit(120s)
  (screen, opener, next) = each(
    (Screen.briefing, "?", ".press"),
    (Screen.briefing, "p", ".press"),
    (Screen.parade, "?", ".tally"),
    (Screen.parade, "p", ".tally"),
    (Screen.ruling, "?", ".press"),
    (Screen.ruling, "p", ".press"),
    (Screen.last_ruling, "?", ".verdict"),
    (Screen.last_ruling, "p", ".verdict"),
    (Screen.verdict, "?", ".notice"),
  )
  (opened_after, open_for) = each((0s, 100ms), (0s, 2s), (1s, 2s))
  key = each("space", "enter")
  tab = open_tab("/")
  arrive_at(tab, screen)
  wait(opened_after)
  tab.press(opener)
  wait(open_for)
  expect tab.count(css("dialog")) == 1
  tab.press("escape")
  wait(1s)
  expect tab.count(css(next)) == 0
  tab.press(key)
  expect tab.count(css(next)) == 1
}

test "on a phone, a double click on “Start the parade” isn't also a press" {
  tab = open_tab("/")
  tab.resize(390, 800)
  tab.click("Let’s play")
  wait(1s)
  start = tab.bounding_box("Start the parade")
  tab.double_click("Start the parade")
  expect tab.bounding_box("Press").overlaps(start) and tab.count(css(".tally")) == 0
}

test "whichever button sets the parade going, its second tap isn't a press, and the next taps are" {
  set_time_limit(120s)
  button = each("Start the parade", "Carry on", "Resume", "Understood")
  tab = at_briefing([])
  if button != "Start the parade" { tab.press("space") }
  wait(1s)
  match button {
    "Carry on" => blunder(tab)
    "Resume" => tab.press("p")
    "Understood" => tab.press("?")
    else => {}
  }

  tab.tap(button)
  wait(250ms)
  tab.tap("Press")
  expect tab.count(css(".tally")) == 0
  wait(100ms)
  for _ in 0..2 { tab.tap("Press") }
  expect tab.texts(css(".tally")) == ["2"]
}

test "a marcher is judged when its ring runs out, and not before" {
  tab = on_parade([])
  expect tab.attribute(css(".timer"), "style") is some(style) and style.contains("3500ms")
  for _ in 0..5 { tab.press("space") }
  wait(3400ms)
  expect not is_in_court(tab)
  wait(200ms)
  expect is_in_court(tab)
}

test "each marcher gets less time than the last, until the band holds the beat for a shout" {
  tab = on_parade([])
  for at, time in [3500ms, 2438ms, 2381ms, 4927ms] {
    for _ in 0..presses_owed(tab) { tab.press("space") }
    wait(time - 10ms)
    expect score(tab) == at
    wait(10ms)
    expect score(tab) == at + 1
  }
}

test "a mistake stops the parade for a ruling, which a late press doesn't skip" {
  tab = on_parade([])
  name = names(tab)[0]
  owed = if name.starts_with("red") { "precisely one press" } else { "no press whatsoever" }
  answer(tab, 3)
  tab.press("space")
  wait(1m)
  expect tab.texts(css(".finding")) == ["A {name} is owed {owed}. You pressed 3 times."]
  expect tab.is_visible(role(:img, "1 of 3 mistakes")) and tab.count(css(".mark.wrong")) == 1

  tab.press("space")
  expect not is_in_court(tab) and tab.count(css(".tally")) == 0
  play_well(tab, 1)
  expect score(tab) == 1
}

test "a shout goes up on a placard at once, but leaves the marcher at the line alone" {
  tab = on_parade([])
  play_well(tab, 3)
  owed = presses_owed(tab)
  wait(500ms)
  expect tab.count(css(".shout")) == 1
    and tab.texts(css(".placard:last-child .note")) == ["From the next one"]
  answer(tab, owed)
  expect score(tab) == 4
    and tab.count(css(".placard")) == 2
    and tab.count(css(".note, .shout")) == 0
}

test "a placard comes down when its owner goes home" {
  tab = on_parade([])
  while tab.count(css(".farewell")) == 0 {
    play_well(tab, 1)
    wait(500ms)
  }

  owner = tab.texts(css(".is-leaving .owner"))[0]
  owners = tab.texts(css(".owner"))
  expect tab.is_visible("{owner} is going home.")
  play_well(tab, 1)
  expect tab.texts(css(".owner")) == owners.filter(other => other != owner)
}

test "a ruling marks the placard that decided, and the one that it overruled" {
  tab = on_parade([])

  // A red marcher whose one press is only doubled wouldn't overrule the Mayor.
  while fitting_placards(tab).last_where(it => it.effect != "count double")?.effect == "press once"
      or not tab.texts(css("[aria-current=true] .name"))[0].starts_with("red") {
    play_well(tab, 1)
  }

  blunder(tab)
  expect tab.texts(css(".is-overruled .owner")).has("The Mayor")
  expect tab.texts(css(".grounds"))[0].starts_with("{tab.texts(css(".is-upheld .owner"))[0]} said")
}

test "with three placards in the case, a ruling marks just those that won and lost, until it's over" {
  set_time_limit(120s)
  tab = on_parade([])
  for _ in 0..2 {
    while fitting_placards(tab).size < 3 { play_well(tab, 1) }
    (fitting, owners) = (fitting_placards(tab), tab.texts(css(".owner")))
    winner =
      fitting.find_last_where(it => it.effect != "count double") else panic("three doublings")
    blunder(tab)
    expect tab.texts(css(".is-upheld .owner")) == fitting[winner..].map(it => owners[it.at])
    expect tab.texts(css(".is-overruled .owner"))
      == fitting[..winner]
        .filter(it => it.effect != fitting[winner].effect)
        .map(it => owners[it.at])
    tab.click("Carry on")
    expect tab.count(css(".is-upheld, .is-overruled")) == 0
  }
}

test "each marcher is drawn as its name tag says" {
  tab = on_parade([])
  var seen = Set<Text>()

  // There are four colors and eight kinds to see.
  while seen.size < 12 {
    name = tab.texts(css("[aria-current=true] .name"))[0]
    words = name.words().list()
    expect tab.count(css("[aria-current=true] .coat-{words[0]} .{words[1]}")) == 1
    expect tab.count(css("[aria-current=true] .hat"))
      == (if name.ends_with(" in a hat") { 1 } else { 0 })
    for word in words[..2] { seen.add(word) }
    play_well(tab, 1)
  }
}
