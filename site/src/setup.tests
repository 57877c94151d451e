// How a page test opens the game and gets about in it. What to press is left to player.tests.
import test_tabs { BrowserTab, open_blank_tab, wait }

import ./player { blunder, play_well }

// What isn't given is left as a first visit finds it.
pub data Setup {
  pace: Text? = none,
  has_sound: Bool = true,
  friends_shout: Bool = false,
  has_touch: Bool = false,
}

// A page that's being reloaded can't reach a test's fake. So tests that may reload in mid-parade
// use the real speakers, turned off, in place of `Silence`.
pub const muted = Setup { has_sound: false }
pub const muted_gallop = Setup { ..muted, pace: "Gallop" }

// Opens a tab, and signs these players up in place of any that the browser remembers.
pub fn first_screen(names: [Text], setup: Setup = Setup {}) -> BrowserTab {
  tab = open_blank_tab()
  if setup.has_touch { tab.add_touch_screen() }
  tab.store(:local, "settings", if setup.has_sound { `{}` } else { `{"has_sound":false}` })
  tab.visit("/")
  if not names.is_empty() { tab.paste("Who’s playing?", "{names.join(",")},") }
  if setup.pace is some(label) { tab.click(label) }
  if setup.friends_shout { tab.click("Friends shout") }
  tab
}

pub fn at_briefing(names: [Text], setup: Setup = Setup {}) -> BrowserTab {
  tab = first_screen(names, setup: setup)
  tab.click("Let’s play")
  tab
}

pub fn on_parade(names: [Text], setup: Setup = Setup {}) -> BrowserTab {
  tab = at_briefing(names, setup: setup)
  tab.click("Start the parade")
  tab
}

// Plays a whole turn, from its briefing to its verdict.
pub fn take_turn(tab: BrowserTab, points: Int) {
  tab.click("Start the parade")
  play_well(tab, points)
  for _ in 0..3 {
    blunder(tab)
    tab.press("space")
  }

  wait(1s)
}

// Scores this many points and stops there, which is quicker than making three mistakes.
pub fn short_turn(tab: BrowserTab, points: Int) {
  tab.click("Start the parade")
  play_well(tab, points)
  tab.click("Pause")
  tab.click("End my turn here")
  wait(1s)
}

pub fn add_player(tab: BrowserTab, name: Str) {
  tab.click("Add a player")
  tab.type("Who’s joining?", name)
  tab.click("Add")
}
