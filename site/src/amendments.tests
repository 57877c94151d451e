import ./helpers { a, boot, except_after_a_duck, hats_double, press_for_red }

test "an exception narrows its parent to something that's coming, and reverses it" {
  parade = Parade(press_for_red, [boot, a(:blue, :duck), a(:red, :pig), boot, boot])
  found = ideas(:exception_to_newest, parade, :pomfret)
  expect found.map(rule => rule.subject) == [
    Subject { color: :red, sort: :only(:pig) },
    Subject { color: :red, sort: :animal },
    except_after_a_duck.subject,
  ]
  expect found.all(rule => rule.effect == :keep_still)
}

test "an exception to an exception brings the press back" {
  var parade =
    Parade(press_for_red, [boot, a(:blue, :duck), a(:red, :pig), a(:red, :duck), a(:red, :cake)])
  expect parade.shout(except_after_a_duck)
  parade.step(boot)
  cakes = Subject { ..except_after_a_duck.subject, sort: :only(:cake) }
  expect ideas(:exception_to_newest, parade, :zelda)
    .has(Rule { owner: :zelda, subject: cakes, effect: :once })
}

test "animals can be narrowed to ducks, but not to boots" {
  animals = Subject { sort: :animal }
  expect narrowed(animals, :own(:sort(:only(:duck)))) == Subject { sort: :only(:duck) }
  expect narrowed(animals, :own(:sort(:only(:boot)))) is none
}

test "nobody thinks of a second doubling" {
  hatted = a(:red, :pig, has_hat: true)
  var parade = Parade(press_for_red, [boot, hatted, hatted, boot, boot])
  expect ideas(:doubling, parade, :tibbs).has(hats_double)
  expect parade.shout(hats_double)
  parade.step(boot)
  expect ideas(:doubling, parade, :zelda).is_empty()
}
