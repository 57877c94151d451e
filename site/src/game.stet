// The state of the game, and the clock that drives it.
import ./rules { Rule, Subject }
import ./tempo { news_delay }
import ./turn { Turn }

// A ruling can't be dismissed this soon, or a press that came a moment late would skip it.
const time_to_notice_a_ruling = 900ms

pub type Stage = ready | playing

pub var stage = Stage.ready
pub var turn = new_turn()

pub live is_marching = @stage == :playing and not @turn.is_halted
pub live time_at_line = tempo.time_at_line(@turn, :march)
pub live may_leave_ruling = @turn.is_halted and not bang_gavel.running

fn new_turn() -> Turn {
  Turn(
    Rule { owner: :mayor, subject: Subject { color: :red }, effect: :once },
    Random.below(1 << 48),
  )
}

pub fn start_parade() {
  if @stage == :ready { @stage = :playing }
}

pub fn press() {
  if @is_marching { @turn.press() }
}

pub fn leave_ruling() {
  if not @may_leave_ruling { return }
  if @turn.is_over() {
    @turn = new_turn()
    @stage = :ready
  } else {
    @turn.carry_on()
  }
}

task keep_time {
  run while @is_marching

  loop {
    time = copy @time_at_line
    await sleep(Duration.from_ms(news_delay))
    @turn.hear_crowd()
    await sleep(Duration.from_ms(time - news_delay))
    @turn.end_beat()
    if @turn.is_halted { bang_gavel() }
  }
}

action bang_gavel() {
  restart if running

  await sleep(time_to_notice_a_ruling)
}
