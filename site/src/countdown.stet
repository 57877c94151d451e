// How long a friend has left to pick a card. Times are in milliseconds.

// It's the same at every pace.
const time_to_pick = 8000

// The player may still be tapping where a card has just appeared.
const time_without_taps = 1000

pub type Countdown {
  pub readonly left: Int = time_to_pick,
  pub readonly read_at: Int? = none,  // When that much was left. It's none while frozen.
}

pub fn Countdown.new() -> Countdown {
  claim every now: Int { result.left_at(now) == 8000 }

  Countdown {}
}

pub spec fn Countdown.left_at(self, now: Int) -> Int {
  @left - (if @read_at is some(then) { now - then } else { 0 })
}

// Starts it, or brings it up to date.
pub fn Countdown.run(edit self, now: Int) {
  claim @left == old @left_at(now)
  claim every later: Int { @left_at(later) == @left - (later - now) }

  if @read_at is some(then) { @left -= now - then }
  @read_at = now
}

pub fn Countdown.freeze(edit self, now: Int) {
  claim every later: Int { @left_at(later) == old @left_at(now) }

  @run(now)
  @read_at = none
}

pub fn Countdown.seconds_left(self) -> Int { @left.ceil_div(1000) }

pub fn Countdown.time_to_next_second(self) -> Int { (@left - 1).floor_mod(1000) + 1 }

pub fn Countdown.takes_taps(self) -> Bool { @left <= time_to_pick - time_without_taps }
