import ./marcher { Kind }

fn rule(subject: Subject, effect: Effect) -> Rule { Rule { owner: :mayor, subject, effect } }

const red = rule(Subject { color: :red }, :once)
const after_a_duck = rule(Subject { color: :red, after: :sort(:only(:duck)) }, :keep_still)

const unless_a_pig =
  rule(Subject { color: :red, sort: :only(:pig), after: :sort(:only(:duck)) }, :twice)

const hats = rule(Subject { in_hat: true }, :double)

fn sighting(color: Color, kind: Kind, has_hat: Bool = false, after: Kind = :boot) -> Sighting {
  Sighting {
    marcher: Marcher { kind, color, has_hat },
    leader: Marcher { kind: after, color: :green },
  }
}

test "one instruction asks for a press for what it names, and for nothing else" {
  expect presses_for([red], sighting(:red, :cat)) == 1
  expect presses_for([red], sighting(:blue, :cat)) == 0
}

test "an exception beats the instruction, and is beaten by its own exception" {
  rules = [red, after_a_duck, unless_a_pig]
  expect presses_for(rules, sighting(:red, :cat)) == 1
  expect presses_for(rules, sighting(:red, :cat, after: :duck)) == 0
  expect presses_for(rules, sighting(:red, :pig, after: :duck)) == 2
  expect presses_for(rules, sighting(:red, :duck)) == 1
}

test "the newer rule wins, even over one that's more particular" {
  expect presses_for([after_a_duck, red], sighting(:red, :cat, after: :duck)) == 1
}

test "the first marcher comes after nothing" {
  first = Sighting { marcher: Marcher { kind: :duck, color: :red } }
  expect presses_for([red, after_a_duck], first) == 1
}

test "hats double what older rules ask for, and not what newer ones do" {
  expect presses_for([red, hats], sighting(:red, :cat, has_hat: true)) == 2
  expect presses_for([red, hats], sighting(:red, :cat)) == 1
  expect presses_for([red, hats], sighting(:blue, :cat, has_hat: true)) == 0
  expect presses_for([hats, red], sighting(:red, :cat, has_hat: true)) == 1
  expect presses_for([unless_a_pig, hats], sighting(:red, :pig, has_hat: true, after: :duck)) == 4
}

test "four kinds are animals, and the rest are objects" (kind: Kind) {
  is_animal = kind is :duck | :cat | :pig | :snail
  expect Subject { sort: :animal }.covers(sighting(:red, kind)) == is_animal
  expect Subject { sort: :object }.covers(sighting(:red, kind)) == not is_animal
}

test "the answer is what someone gets by obeying each rule in turn" (
  rules: List<Rule>,
  seen: Sighting,
) {
  var number = 0, factor = 1
  for each_rule in rules.filter(it => it.subject.covers(seen)) {
    factor = if each_rule.effect == :double { 2 } else { 1 }
    match each_rule.effect {
      :keep_still => number = 0
      :once => number = 1
      :twice => number = 2
      :double => {}
    }
  }

  expect presses_for(rules, seen) == number * factor
}
