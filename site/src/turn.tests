import ./helpers { play_right, press_for_red }

fn overdo_it(edit turn: Turn) {
  for _ in 0..=turn.parade.presses_due() { turn.press() }
  turn.end_beat()
}

test "a perfect player scores for every marcher" (seed: u16) {
  var turn = Turn(press_for_red, seed)
  for _ in 0..100 { play_right(edit turn) }
  expect turn.score == 100 and turn.mistakes.is_empty()
}

test "one press too many stops the parade, and nothing counts until it goes on" {
  var turn = Turn(press_for_red, 7)
  overdo_it(edit turn)
  expect turn.under_review()?.presses == turn.parade.presses_due() + 1
  play_right(edit turn)
  expect turn.score == 0 and turn.mistakes.size == 1 and turn.parade.position == 0
  turn.carry_on()
  turn.carry_on()
  expect turn.under_review() is none and turn.parade.position == 1 and turn.presses == 0
}

test "the third mistake ends the turn" {
  var turn = Turn(press_for_red, 7)
  for _ in 0..3 {
    expect not turn.is_over()
    play_right(edit turn)
    overdo_it(edit turn)
    turn.carry_on()
  }

  expect turn.is_over() and turn.is_halted and turn.score == 3
}

test "a mistake remembers the last rule that went home" {
  var turn = Turn(press_for_red, 7)
  while turn.parade.news is not :farewell(_) {
    play_right(edit turn)
    turn.hear_crowd()
  }

  before = copy turn.parade.rules
  play_right(edit turn)
  overdo_it(edit turn)
  gone = turn.under_review()?.last_departure else panic("the departure was forgotten")
  expect before[gone.placard] == gone.rule and not turn.parade.rules.has(gone.rule)
}
