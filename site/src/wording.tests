import ./helpers { except_after_a_duck, hats_double, press_for_red, twice_for_cats }

test "a placard names every part of its subject" {
  expect subject_phrase(Subject { color: :red }) == "anything red"
  expect subject_phrase(Subject { sort: :object }) == "objects"
  expect subject_phrase(Subject { after: :hat }) == "anything after a hat"
  expect subject_phrase(Subject { color: :green, in_hat: true }) == "anything green in a hat"
  expect subject_phrase(Subject { color: :blue, sort: :only(:cat), in_hat: true })
    == "blue cats in hats"
}

test "different subjects never read the same" (first: Subject, second: Subject) {
  expect (subject_phrase(first) == subject_phrase(second)) == (first == second)
}

test "an exception to the placard just before is shouted short" {
  expect cry(except_after_a_duck, press_for_red) == "Except after a duck!"
  in_a_hat = Rule {
    owner: :zelda,
    subject: Subject { ..except_after_a_duck.subject, in_hat: true },
    effect: :once,
  }

  expect cry(in_a_hat, except_after_a_duck) == "Unless it’s in a hat!"
  blue_cats = Rule {
    owner: :zelda,
    subject: Subject { color: :blue, sort: :only(:cat) },
    effect: :keep_still,
  }

  expect cry(blue_cats, twice_for_cats) == "Except the blue ones!"
}

test "any other amendment is shouted in full" {
  expect cry(except_after_a_duck, twice_for_cats) == "Keep still for anything red after a duck!"
  expect cry(twice_for_cats, press_for_red) == "Press twice for cats!"
  expect cry(hats_double, press_for_red) == "Hats count double!"
  expect cry(Rule { ..press_for_red, effect: :double }, twice_for_cats)
    == "Anything red counts double!"
}
