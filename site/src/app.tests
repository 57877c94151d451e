import test_tabs { css, open_tab }

with test_tabs

test "one marcher stands at the line, with four behind it" {
  tab = open_tab("/")
  expect tab.count(css(".walker")) == 5 and tab.count(css(".walker[aria-current=true]")) == 1
}

test "the Mayor holds up the opening instruction" {
  tab = open_tab("/")
  expect tab.texts(css(".placard")) == ["Anything red press once The Mayor"]
}
