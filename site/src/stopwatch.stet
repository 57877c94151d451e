// How much of its time the marcher at the line has had, however often the parade is stopped. Times
// are in milliseconds.

// Each of a turn's first three stops adds a second, for the player to find their place.
const time_to_find_place = 1000
const stops_with_time_added = 3

// A stopwatch lasts for one turn.
pub type Stopwatch {
  pub readonly started_at: Int? = none,  // It's none while the parade stands still.
  pub readonly marched: Int = 0,         // By the marcher at the line, before that start.
  pub readonly stops: Int = 0,
  pub readonly gained: Int = 0,          // By all of the turn's marchers.
  pub readonly gained_earlier: Int = 0,  // By those that have been judged.
}
  claim @stops >= 0 and @gained == 1000 * min(@stops, 3)
  // No marcher loses time, and all of them together gain three seconds at most.
  claim 0 <= @gained_earlier <= @gained <= 3000

pub fn Stopwatch.new() -> Stopwatch {
  claim result.stops == 0 and result.started_at is none
  claim every now: Int { result.time_used(now) == 0 }
  claim result.time_added() == 0

  Stopwatch {}
}

// What the marcher at the line gets on top of its usual time.
pub fn Stopwatch.time_added(self) -> Int { @gained - @gained_earlier }

pub fn Stopwatch.time_used(self, now: Int) -> Int {
  @marched + (if @started_at is some(start) { now - start } else { 0 })
}

pub fn Stopwatch.has_last_stop_added_time(self) -> Bool { 1 <= @stops <= stops_with_time_added }

pub fn Stopwatch.start(edit self, now: Int) {
  claim identical(self, Stopwatch { ..old self, started_at: @started_at })
  claim @started_at is not none

  // The marcher goes on from just where it was.
  claim @time_used(now) == old @time_used(now)

  if @started_at is none { @started_at = now }
}

// A parade that's standing still already, as for a briefing or a ruling, can't be stopped.
pub fn Stopwatch.stop(edit self, now: Int) {
  claim if old @started_at is none { identical(self, old self) }
  claim @started_at is none and @gained_earlier == old @gained_earlier

  // However long the stop lasts, it neither uses the marcher's time nor gives any back.
  claim every later: Int { @time_used(later) == old @time_used(now) }
  claim if old @started_at is not none {
    @stops == old @stops + 1
      and @has_last_stop_added_time() == (old @stops < 3)
      and @time_added() == old @time_added() + (if old @stops < 3 { 1000 } else { 0 })
  }

  if @started_at is none { return }
  self = Stopwatch {
    ..self,
    started_at: none,
    marched: @time_used(now),
    stops: @stops + 1,
    gained: @gained + (if @stops < stops_with_time_added { time_to_find_place } else { 0 }),
  }
}

// The next marcher starts from nothing, and the turn's stops stay counted.
pub fn Stopwatch.end_beat(edit self) {
  claim @stops == old @stops and @started_at is none and @time_added() == 0
  claim every now: Int { @time_used(now) == 0 }

  self = Stopwatch { stops: @stops, gained: @gained, gained_earlier: @gained }
}
