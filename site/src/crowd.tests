import ./helpers { opening_of_round, press_for_red }

// The parade as it stood at the end of each beat.
fn watch(seed: Int, beats: Int, opening: Rule = press_for_red) -> List<Parade> {
  var crowd = Crowd(seed)
  var parade = crowd.line_up(opening)
  var history = List<Parade>()
  for _ in 0..beats {
    crowd.speak(edit parade)
    history.push(parade)
    parade.step(crowd.newcomer(parade.next_rules, parade.marchers.last()))
  }

  history
}

test "the first shout comes with the fourth marcher, and the crowd is never quiet for long" (
  seed: u16,
) {
  history = watch(seed, 60)
  expect history.find_where(parade => parade.news != :quiet) == 3
  for from in 0..55 {
    expect history[from..from + 5].any(parade => parade.news != :quiet)
  }
}

test "under any opening, the crowd is still finding shouts late in a very long turn" (
  seed: u32,
  round: u8,
) {
  history = watch(seed, 300, opening: opening_of_round(round))
  for from in 0..290 {
    expect history[from..from + 10].any(parade => parade.news is :shout(_))
  }
}

test "the pile grows to seven placards, and people go home" (seed: u16) {
  history = watch(seed, 60)
  expect history.map(parade => parade.rules.size).max() == 7
  expect history.any(parade => parade.news is :farewell(_))
}

test "no two placards have the same owner or subject, and at most one doubles" (seed: u16) {
  for parade in watch(seed, 80) {
    rules = parade.next_rules
    expect Set.of(rules.map(rule => rule.owner)).size == rules.size
    expect Set.of(rules.map(rule => rule.subject)).size == rules.size
    expect rules.count(rule => rule.effect == :double) <= 1
    expect rules.all(rule => 1 <= amendments.details_of(rule.subject).size <= 3)
  }
}

test "neither keeping still nor pressing once gets a player far" {
  answers = List
    .filled_by(40, seed => seed)
    .flat_map(seed => watch(seed, 50))
    .map(parade => parade.presses_due())
  expect 30 <= answers.count(it => it == 0) * 100 / answers.size <= 60
  expect 25 <= answers.count(it => it == 1) * 100 / answers.size <= 55
  expect 8 <= answers.count(it => it >= 2) * 100 / answers.size <= 30
}

test "the placards don't all drift toward the opening's color" {
  piles = List.filled_by(40, seed => watch(seed, 60)[59].rules[1..].list())
  shouted = piles.flat_map(pile => pile)
  expect shouted.count(rule => rule.subject.color == :red) * 100 / shouted.size <= 20
}
