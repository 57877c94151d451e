// The state of the game, and the clock that drives it.
import ./band
import ./party { Party, guest_list }
import ./ruling { ruling_on }
import ./saved { Record }
import ./sound
import ./tempo { Pace, news_delay }
import ./turn { Turn }

// A ruling or a verdict can't be dismissed this soon, or a press that came late would skip it.
const time_to_notice = 900ms

pub type Stage = welcome | ready | playing | verdict
pub type Interruption = pause | help

pub var stage = Stage.welcome
pub var interruption: Interruption? = none
pub var party = Party([])
pub var pace = Pace.march
pub var player = 0  // Whose turn is on the screen.
pub var turn = Turn(@party.opening(), 0)
pub var is_new_record = false

pub live player_name = @party.names[@player]
pub live is_marching = @stage == :playing and not @turn.is_halted and @interruption is none
pub live time_at_line = tempo.time_at_line(@turn, @pace)
pub live may_move_on = not hold_attention.running

pub fn start_party() {
  @party = Party(guest_list(saved.settings.names))
  @pace = saved.settings.pace
  line_up()
}

fn line_up() {
  @player = @party.player_up()
  @turn = Turn(@party.opening(), Random.below(1 << 48))
  @stage = :ready
}

pub fn start_parade() {
  if @stage == :ready { @stage = :playing }
}

pub fn press() {
  if not @is_marching { return }
  @turn.press()
  sound.play(band.knock(@turn.presses))
}

pub fn leave_ruling() {
  if not @may_move_on { return }
  if @turn.is_over() { finish_turn() } else { @turn.carry_on() }
}

pub fn finish_turn() {
  if @stage != :playing { return }
  @interruption = none
  @party.finish_turn(@turn.score)
  @is_new_record =
    saved.offer_record(Record { pace: @pace, name: @player_name, score: @turn.score })
  @stage = :verdict
  sound.play(band.fanfare)
  hold_attention()
}

pub fn next_turn() {
  if @stage == :verdict and @may_move_on { line_up() }
}

pub fn end_party() {
  @interruption = none
  @stage = :welcome
}

pub fn interrupt(reason: Interruption) {
  @interruption = reason
  sound.hush()
}

pub fn resume() { @interruption = none }

// Nobody should be ruled against while they're looking at another window.
task pause_when_away {
  run while @is_marching

  await Window.wait_for(["blur", "visibilitychange"])
  interrupt(:pause)
}

task keep_time {
  run while @is_marching

  loop {
    time = copy @time_at_line
    if not @turn.has_news() {
      sound.play(band.bar(@turn.parade.position, F64(time) / 1000.0))
    }

    await sleep(Duration.from_ms(news_delay))
    hear_crowd()
    await sleep(Duration.from_ms(time - news_delay))
    end_beat()
  }
}

fn hear_crowd() {
  @turn.hear_crowd()
  sound.announce_news(@turn.parade)
}

fn end_beat() {
  @turn.end_beat()
  if @turn.under_review() is some(mistake) {
    sound.call_to_order(ruling_on(mistake).outburst)
    hold_attention()
  }
}

action hold_attention() {
  restart if running

  await sleep(time_to_notice)
}
