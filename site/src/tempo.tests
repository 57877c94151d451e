import ./helpers { press_for_red, play_right }

test "the beat starts at two and a half seconds, and is down to one and a half by marcher 33" {
  expect beat(0, :march) == 2500 and beat(0, :stroll) == 3750 and beat(0, :gallop) == 1750
  expect beat(33, :march) == 1504
}

test "the beat never slows, and quickens with each of the first hundred marchers" (
  position: u16,
  pace: Pace,
) {
  expect beat(Int(position) + 1, pace) <= beat(position, pace)
  if position < 100 { expect beat(Int(position) + 1, pace) < beat(position, pace) }
}

test "the band holds the beat at the start, after a ruling and for a shout" {
  var turn = Turn(press_for_red, 1)
  expect time_at_line(turn, :march) == 3500
  for _ in 0..5 { turn.press() }
  turn.end_beat()
  turn.carry_on()
  expect time_at_line(turn, :march) == 2438 + 1000
  play_right(edit turn)
  expect time_at_line(turn, :march) == 2381
  play_right(edit turn)
  expect time_at_line(turn, :march) == 2327 + 2600
  turn.hear_crowd()
  expect time_at_line(turn, :march) == 2327 + 2600
}
