import ./amendments { Style }
import ./helpers { a, boot, except_after_a_duck, hats_double, press_for_red, twice_for_cats }
import ./rules { Effect, Subject }

const still_for_pigs = Rule {
  owner: :zelda,
  subject: Subject { sort: :only(:pig) },
  effect: :keep_still,
}

fn for_boots(effect: Effect) -> Rule {
  Rule { owner: :zelda, subject: Subject { sort: :only(:boot) }, effect }
}

fn duck_then_pig() -> Parade {
  Parade(press_for_red, [boot, a(:blue, :duck), a(:red, :pig), a(:blue, :cat), boot])
}

test "the cards are the first three ideas that could be posted and give different answers" {
  once_for_green = Rule { ..for_boots(:once), subject: Subject { color: :green } }
  ideas = [
    hats_double,
    for_boots(:once),
    once_for_green,
    for_boots(:twice),
    twice_for_cats,
    still_for_pigs,
  ]
  expect deal(ideas, duck_then_pig()) == [for_boots(:once), for_boots(:twice), twice_for_cats]
}

test "an “Except…” is dealt though it comes last, and an earlier idea gives the same answers" {
  ideas = [still_for_pigs, for_boots(:once), for_boots(:twice), twice_for_cats, except_after_a_duck]
  expect deal(ideas, duck_then_pig()) == [except_after_a_duck, for_boots(:once), for_boots(:twice)]
}

test "there are two cards when the next four marchers are all the same, and none without ideas" {
  parade = Parade(press_for_red, List.filled(5, boot))
  ideas = Style.all.flat_map(style => amendments.ideas(style, parade, :zelda))
  expect deal(ideas, parade).map(card => card.effect) == [:once, :twice]
  expect deal([], parade).is_empty()
}

test "no card says “count double” while a placard does" {
  cat = a(:red, :cat, has_hat: true)
  var parade = Parade(press_for_red, List.filled(5, cat))
  red_doubles = Rule { owner: :zelda, subject: Subject { color: :red }, effect: :double }
  expect deal([red_doubles], parade) == [red_doubles]
  expect parade.shout(hats_double)
  parade.step(cat)
  expect deal([red_doubles], parade).is_empty()
}
