import ./helpers {
  a, boot, except_after_a_duck, hats_double, play_right, press_for_red, twice_for_cats,
}
import ./marcher { Marcher }
import ./rules { Subject, presses_for }
import ./turn { Departure, Turn }

// The last of these marchers is at the line, and each of the shouts was picked for it or one
// before.
fn parade_with(shouts: List<Rule>, marchers: List<Marcher>) -> Parade {
  var parade = Parade(press_for_red, List.filled_by(5, at => marchers.get(at) else boot))
  var pending = copy shouts
  for _ in 1..marchers.size {
    if pending.first() is some(rule) and parade.shout(rule) { _ = pending.remove(0) }
    parade.step(marchers[marchers.size - 1])
  }

  expect pending.is_empty()
  parade
}

fn spoken(mistake: Mistake) -> Text {
  ruling = ruling_on(mistake)
  "{ruling.finding} {ruling.grounds}"
}

test "a missed press is traced to the instruction" {
  parade = parade_with([], [a(:red, :cat)])
  expect spoken(Mistake { parade, presses: 0 })
    == "A red cat is owed precisely one press. You did not stir. The Mayor said “press once for anything red”."
}

test "a press for nothing has no placard to blame" {
  mistake = Mistake { parade: parade_with([], [boot]), presses: 3 }
  expect spoken(mistake)
    == "A green boot is owed no press whatsoever. You pressed 3 times. No placard so much as mentions it."
  expect ruling_on(mistake).upheld.is_empty()
}

test "an exception is said to overrule the instruction, and the marcher ahead is named" {
  parade = parade_with([except_after_a_duck], [a(:blue, :duck), a(:red, :pig)])
  ruling = ruling_on(Mistake { parade, presses: 1 })
  expect ruling.finding
    == "A red pig, coming after a blue duck, is owed no press whatsoever. You pressed once."
  expect ruling.grounds
    == "Mrs. Pomfret said “keep still for anything red after a duck”, which overrules the Mayor."
  expect ruling.upheld == [:pomfret] and ruling.overruled == [:mayor]
}

test "a doubling is cited with the rule that it doubles" {
  parade = parade_with(
    [twice_for_cats, hats_double],
    [boot, a(:blue, :cat), a(:blue, :cat, has_hat: true)],
  )
  ruling = ruling_on(Mistake { parade, presses: 2 })
  expect ruling.finding == "A blue cat in a hat is owed precisely 4 presses. You pressed twice."
  expect ruling.grounds == "Colonel Bluster said “press twice for cats”. Little Tibbs doubles it."
  expect ruling.upheld == [:bluster, :tibbs]
}

test "a doubling that's older than the deciding rule is quoted, just when twice the number was pressed" {
  pig = a(:yellow, :pig)
  yellow_pigs = Subject { color: :yellow, sort: :only(:pig) }

  // A shout has to change an answer, so the Colonel asks for pigs until the Farmer has shouted.
  var parade = Parade(press_for_red, [boot, a(:red, :cat), a(:blue, :pig), pig, boot])
  for rule in [
    Rule { owner: :tibbs, subject: Subject { sort: :animal }, effect: :double },
    Rule { owner: :bluster, subject: Subject { sort: :only(:pig) }, effect: :once },
    Rule { owner: :mudge, subject: yellow_pigs, effect: :keep_still },
    Rule { owner: :zelda, subject: Subject { after: :sort(:only(:pig)) }, effect: :once },
  ] {
    expect parade.shout(rule)
    parade.step(pig)
  }

  expect parade.send_home(2)
  for _ in 0..2 { parade.step(pig) }

  finding = "A yellow pig, coming after a yellow pig, is owed precisely one press."
  said = "Madame Zelda said “press once for anything after a pig”, which overrules Farmer Mudge."
  expect spoken(Mistake { parade, presses: 2 })
    == "{finding} You pressed twice. {said} Little Tibbs’s “animals count double” is too old to apply."
  expect spoken(Mistake { parade, presses: 0 }) == "{finding} You did not stir. {said}"
  expect ruling_on(Mistake { parade, presses: 4 }).grounds == said
}

test "a doubling that's too old isn't also named as overruled" {
  parade = parade_with(
    [hats_double, twice_for_cats],
    [boot, a(:red, :pig, has_hat: true), a(:blue, :cat, has_hat: true)],
  )
  said = "Colonel Bluster said “press twice for cats”"
  expect ruling_on(Mistake { parade, presses: 4 }).grounds
    == "{said}. Little Tibbs’s “hats count double” is too old to apply."
  expect ruling_on(Mistake { parade, presses: 1 }).grounds
    == "{said}, which overrules Little Tibbs."
}

test "twice nothing is nothing" {
  parade =
    parade_with([hats_double], [boot, a(:red, :pig, has_hat: true), a(:blue, :pig, has_hat: true)])
  expect ruling_on(Mistake { parade, presses: 2 }).grounds
    == "Little Tibbs said “hats count double”, but twice nothing is nothing."
}

test "obeying a shout too soon is pointed out, and any other mistake on that beat isn't" {
  var parade = Parade(press_for_red, [a(:red, :cat), a(:red, :cat), boot, boot, boot])
  expect parade.shout(twice_for_cats)
  expect spoken(Mistake { parade, presses: 2 })
    .ends_with(" Colonel Bluster shouted too late for this one.")
  expect not spoken(Mistake { parade, presses: 0 }).contains("Bluster")
}

test "the judge doesn't deny that a placard that's just gone up mentions the marcher" {
  var parade = Parade(press_for_red, [a(:blue, :cat), a(:blue, :cat), boot, boot, boot])
  expect parade.shout(twice_for_cats)
  expect ruling_on(Mistake { parade, presses: 2 }).grounds
    == "No placard that’s yet in force mentions it. Colonel Bluster shouted too late for this one."
}

test "dropping a rule too soon is pointed out, and so is keeping it too long" {
  var parade = parade_with([twice_for_cats], [boot, a(:blue, :cat), a(:blue, :cat)])
  expect parade.send_home(1)
  expect spoken(Mistake { parade, presses: 0 }).ends_with(" Colonel Bluster had not yet left.")

  for _ in 0..3 { parade.step(boot) }
  last_departure = Departure { rule: twice_for_cats, placard: 1 }
  expect spoken(Mistake { parade, presses: 2, last_departure })
    .ends_with(" The rule that Colonel Bluster took home is void.")
  expect not spoken(Mistake { parade, presses: 1, last_departure }).contains("Bluster")
}

test "any mistake gets a short ruling, and the placards that it upholds give the answer by themselves" (
  seed: u16,
  survived: u8,
) {
  var turn = Turn(press_for_red, seed)
  for _ in 0..survived % 80 { play_right(edit turn) }
  turn.hear_crowd()
  due = turn.parade.presses_due()
  for _ in 0..(due + 1 + seed % 4) % 5 { turn.press() }
  turn.end_beat()

  ruling = ruling_on(turn.under_review() else panic("a wrong answer passed"))
  cited = turn.parade.rules.filter(rule => ruling.upheld.has(rule.owner))
  expect presses_for(cited, turn.parade.at_line()) == due
  expect ruling.finding.contains(owed(due))
    and "{ruling.finding} {ruling.grounds}".words().list().size <= 60
}

test honor {
  0   => "a Public Nuisance"
  7   => "a Public Nuisance"
  8   => "an Innocent Bystander"
  14  => "an Innocent Bystander"
  15  => "a Junior Clerk of the Parade"
  24  => "a Junior Clerk of the Parade"
  25  => "a Deputy Inspector of Hats"
  39  => "a Deputy Inspector of Hats"
  40  => "Keeper of the Exceptions"
  59  => "Keeper of the Exceptions"
  60  => "Grand Marshal of the Ducks"
  99  => "Grand Marshal of the Ducks"
  100 => "Lord High Pedant of the Realm"
}
