// How long each marcher stands at the line. Times are in milliseconds.
import json { Json }

import ./turn { Turn }

pub table Pace | label: Str | percent: Int {
  stroll       | "Stroll"   | 150
  march        | "March"    | 100
  gallop       | "Gallop"   | 70
}

pub Pace is Json

// The crowd waits this long into a beat, so that the marcher is plainly at the line when it speaks.
pub const news_delay = 400

const time_to_read_news = 2600
const time_to_settle = 1000

// The beat starts at two and a half seconds, and closes in on 0.6 of a second.
pub fn beat(position: Size, pace: Pace) -> Int {
  claim result >= 420

  (600 + 57_000 / (30 + position)) * pace.percent / 100
}

pub proof fn the_beat_never_slows(earlier: Size, later: Size, pace: Pace) {
  require earlier <= later
  claim beat(later, pace) <= beat(earlier, pace)
}

// The band holds the beat while there's news to read, and for the first marcher after the briefing
// or a ruling. What a stop adds is in stopwatch.stet.
pub fn time_at_line(turn: Turn, pace: Pace) -> Int {
  // No marcher is judged before the crowd has had its say, and there's always time to read that.
  claim result >= beat(turn.parade.position, pace) and result > news_delay
  claim if turn.has_news() { result >= beat(turn.parade.position, pace) + 1800 }

  position = turn.parade.position
  follows_briefing_or_ruling =
    position == 0 or turn.mistakes.last()?.parade.position == position - 1
  reading = if turn.has_news() { time_to_read_news } else { 0 }
  settling = if follows_briefing_or_ruling { time_to_settle } else { 0 }
  beat(position, pace) + max(reading, settling) * pace.percent / 100
}
