// What the browser keeps when friends shout. These use the real speakers, turned off, since a page
// that's being reloaded can't reach a test's fake.
import test_tabs { BrowserTab, css, open_tab, wait }

import ./player { cards, play_to_cards, play_well, play_with_friends }

with test_tabs

fn first_screen(names: Str) -> BrowserTab {
  tab = open_tab("/")
  tab.click("Sound")
  tab.paste("Who’s playing?", names)
  tab
}

fn end_turn(tab: BrowserTab) {
  tab.click("Pause")
  tab.click("End my turn here")
  wait(1s)
}

test "the switch is off at first and is remembered, and a party keeps the setting that it began with" {
  began_on = each(true, false)
  tab = first_screen("Ann, Bo, Cy,")
  expect not tab.is_checked("Friends shout")
  if began_on { tab.click("Friends shout") }
  tab.click("Let’s play")
  tab.click("Start the parade")
  tab.reload()
  expect tab.is_checked("Friends shout") == began_on
  tab.click("Friends shout")
  tab.click("Go on with the party")
  tab.click("Start the parade")
  play_well(tab, 3)
  expect tab.texts(css(".chooser .who")) == (if began_on { ["Cy"] } else { [] })
}

test "a party and settings that were saved before there was a switch go on as they did" {
  tab = open_tab("/")
  tab.store(:local, "settings", `{"names":["Di"],"pace":"gallop","has_sound":false}`)
  tab.store(:local, "party", `{"id":7,"party":{"names":["Ann","Bo"],"scores":[5]},"pace":"march"}`)
  tab.reload()
  expect not tab.is_checked("Friends shout") and tab.is_visible("Remove: Di")
  tab.click("Friends shout")
  tab.click("Go on with the party")
  tab.click("Start the parade")
  play_well(tab, 6)
  end_turn(tab)
  expect tab.is_visible("A new record for the march!")
}

test "a turn with friends shouting sets no record, but playing alone with the switch on does" {
  tab = first_screen("Ann, Bo,")
  tab.store(:local, "records", `[{"pace":"march","name":"Di","score":5}]`)
  tab.click("Friends shout")
  tab.click("Let’s play")
  tab.click("Start the parade")
  play_with_friends(tab, 12)
  end_turn(tab)
  expect tab.texts(css("h1")) == ["Ann scored 12"] and tab.count(css(".rosette")) == 0
  tab.reload()
  expect tab.is_visible("Record: 5 (Di)") and tab.is_checked("Friends shout")

  tab.click("Remove: Bo")
  tab.click("Let’s play")
  tab.click("Start the parade")
  for _ in 0..8 {
    expect cards(tab).is_empty()
    play_well(tab, 1)
  }

  end_turn(tab)
  expect tab.count(css(".rosette")) == 1
  tab.reload()
  expect tab.is_visible("Record: 8 (Ann)")
}
