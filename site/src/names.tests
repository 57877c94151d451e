test "a name is the same however many spaces are in it, since the page shows just one" {
  expect guest_list(["Mary  Ann", "Mary Ann", "mary\u{a0}ann", "MaryAnn"])
    == ["Mary Ann", "MaryAnn"]
}

test "blank and repeated names are dropped" {
  expect guest_list([" Zoë ", "", "ZOË", "Bo", "  "]) == ["Zoë", "Bo"]
}
