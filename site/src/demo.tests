// The turn that README.md gives as its example.
import test_tabs { becomes_true, css, open_tab }

import ./fakes { Silence }
import ./speakers { Speakers }

with test_tabs, Speakers = Silence {}

const example: List<(Text, Int, Text, Text)> = [
  ("red cake in a hat", 1, "Except after a duck!", "Anything red after a duck: keep still"),
  ("blue snail", 0, "", ""),
  ("blue duck", 0, "", ""),
  ("red cat", 0, "", ""),
  ("blue snail", 0, "", ""),
  (
    "green duck in a hat",
    0,
    "Unless it’s in a hat!",
    "Anything red in a hat after a duck: press once",
  ),
  ("red snail in a hat", 1, "", ""),
  ("blue duck in a hat", 0, "", ""),
  ("red snail", 0, "", ""),
  ("green duck", 0, "Hats count double!", "Anything in a hat: count double"),
  ("red duck in a hat", 2, "", ""),
]

test "the demonstration plays the example's marchers, presses, shouts and placards" {
  tab = open_tab("/")
  at_line = css("[aria-current=true] .name")
  for (name, presses, shout, placard) in example {
    expect tab.texts(at_line) == [name]

    // What's on show as this marcher's time runs out.
    var tally = List<Text>(), heard = "", raised = ""
    expect becomes_true(10s, () => {
      if tab.texts(at_line) != [name] { return true }
      tally = tab.texts(css(".tally"))
      heard = tab.texts(css(".shout")).join("")
      raised = tab.texts(css(".is-arriving :is(.subject, .effect)")).join(": ")
      false
    })

    expect tally == (if presses == 0 { [] } else { ["{presses}"] })
    expect heard == shout and raised == placard
  }
}
