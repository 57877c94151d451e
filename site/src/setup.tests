// How a page test opens the game and gets about in it. What to press is left to player.tests.
import test_tabs { BrowserTab, open_blank_tab, wait }

import ./player { answer, blunder, play_to_cards, play_well }

// What isn't given is left as a first visit finds it.
pub data Setup {
  pace: Text? = none,
  has_sound: Bool = true,
  friends_shout: Bool = false,
  has_touch: Bool = false,
}

// A page that's being reloaded can't reach a test's fake. So the tests of what's kept use the real
// speakers, turned off, in place of `Silence`.
pub const muted = Setup { has_sound: false }
pub const muted_gallop = Setup { ..muted, pace: "Gallop" }

// Opens a tab, and signs these players up in place of any that the browser remembers.
pub fn first_screen(names: [Text], setup: Setup = Setup {}) -> BrowserTab {
  tab = open_blank_tab()
  if setup.has_touch { tab.add_touch_screen() }
  tab.store(:local, "settings", if setup.has_sound { `{}` } else { `{"has_sound":false}` })
  tab.visit("/")
  if not names.is_empty() { tab.paste("Who’s playing?", "{names.join(",")},") }
  if setup.pace is some(label) { tab.click(label) }
  if setup.friends_shout { tab.click("Friends shout") }
  tab
}

pub fn at_briefing(names: [Text], setup: Setup = Setup {}) -> BrowserTab {
  tab = first_screen(names, setup: setup)
  tab.click("Let’s play")
  tab
}

pub fn on_parade(names: [Text], setup: Setup = Setup {}) -> BrowserTab {
  tab = at_briefing(names, setup: setup)
  tab.click("Start the parade")
  tab
}

// Ends the turn from the pause. The usual wait is long enough for the verdict's button to work.
pub fn end_turn(tab: BrowserTab, then_wait: Duration = 1s) {
  tab.click("Pause")
  tab.click("End my turn here")
  wait(then_wait)
}

// Plays a whole turn, from its briefing to its verdict.
pub fn take_turn(tab: BrowserTab, points: Int) {
  tab.click("Start the parade")
  play_well(tab, points)
  for _ in 0..3 {
    blunder(tab)
    tab.press("space")
  }

  wait(1s)
}

// Scores this many points and stops there, which is quicker than making three mistakes.
pub fn short_turn(tab: BrowserTab, points: Int) {
  tab.click("Start the parade")
  play_well(tab, points)
  end_turn(tab)
}

pub fn add_player(tab: BrowserTab, name: Str) {
  tab.click("Add a player")
  tab.type("Who’s joining?", name)
  tab.click("Add")
}

// The ways to stop a parade.
pub type Way = pause | help | leave_tab

// Leaves the stop's dialog open.
pub fn stop_for_a_minute(tab: BrowserTab, way: Way) {
  match way {
    :pause => tab.press("p")
    :help => tab.press("?")
    :leave_tab => tab.hide()
  }

  wait(1m)
  if way == :leave_tab { tab.show() }
}

pub fn stop_and_resume(tab: BrowserTab, way: Way) {
  stop_for_a_minute(tab, way)
  tab.press("escape")
}

// `early_verdict` is that of a turn that's ended from the pause. `cards` needs two players.
pub type Screen =
  | welcome
  | briefing
  | parade
  | cards
  | pause
  | ruling
  | last_ruling
  | verdict
  | early_verdict

// Goes from the first screen, and stops as soon as this one appears, when its button may still be
// disabled.
pub fn arrive_at(tab: BrowserTab, screen: Screen) {
  if screen == :welcome { return }
  if screen == :cards { tab.click("Friends shout") }
  tab.click("Let’s play")
  if screen == :briefing { return }
  tab.click("Start the parade")
  match screen {
    :cards => _ = play_to_cards(tab)
    :pause => tab.press("p")
    :ruling => make_mistakes(tab, 1)
    :last_ruling => make_mistakes(tab, 3)
    :verdict => {
      make_mistakes(tab, 3)
      wait(1s)
      tab.click("Hear the verdict")
    }
    :early_verdict => end_turn(tab, then_wait: 0s)
    else => {}
  }
}

// The same, and then waits until the screen's button works.
pub fn settle_at(tab: BrowserTab, screen: Screen) {
  arrive_at(tab, screen)
  if screen is :ruling | :last_ruling | :verdict | :early_verdict { wait(1s) }
}

// Five presses are wrong in any parade, so every tab shows the same tally.
fn make_mistakes(tab: BrowserTab, mistakes: Int) {
  for made in 0..mistakes {
    if made > 0 {
      wait(1s)
      tab.click("Carry on")
    }

    answer(tab, 5)
  }
}
