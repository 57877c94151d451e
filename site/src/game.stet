// The state of the game, and the clock that drives it. keeping.stet starts and ends its parties,
// and saves them as they change.
import ./band
import ./party { Party }
import ./ruling { ruling_on }
import ./saved { Record }
import ./seeds { Seeds }
import ./session { Session }
import ./sound
import ./tempo { Pace, news_delay }

// A ruling or a verdict can't be dismissed this soon, or a press that came late would skip it.
const time_to_notice = 900ms

pub type Interruption = pause | help | latecomer

var session = Session()
pub var interruption: Interruption? = none
pub var pace = Pace.march
pub var is_new_record = false

pub live stage = @session.stage
pub live party = @session.party
pub live turn = @session.turn
pub live takes_latecomers = @session.takes_latecomers()
pub live player_name = @party.names[@session.player]

pub live is_marching =
  @stage == :playing and not @turn.is_standing_still() and @interruption is none

pub live is_choosing = @stage == :playing and @turn.has_cards() and @interruption is none
pub live countdown = @session.countdown
pub live stopwatch = @session.stopwatch
pub live time_at_line = tempo.time_at_line(@turn, @pace) + @stopwatch.time_added()
pub live may_move_on = not hold_attention.running

// The button that moves on can't take the focus while it's disabled, or behind a dialog.
pub live may_take_focus = @may_move_on and @interruption is none

// A turn can be left at any moment, so the record never lags behind the score.
tested claim @party.friends_shout or @turn.score <= (saved.record_at(@pace)?.score else 0)

fn now() -> Int { Clock.monotonic_micros() / 1000 }

pub fn start_party(party: Party, pace: Pace) {
  @session.start_party(party, Seeds.fresh())
  @pace = pace
}

pub fn party_so_far() -> Party { @session.party_so_far() }

pub fn start_parade() {
  @session.start_parade()
  @is_new_record = false
}

pub fn press() {
  if not @is_marching { return }
  @session.play(:press)
  sound.play(band.knock(@turn.presses))
}

pub fn pick(card: Int) {
  if not @is_choosing { return }
  @session.play(:pick(card))
  sound.announce_news(@turn.parade)
}

pub fn leave_ruling() {
  if not @may_move_on { return }
  if @turn.is_over() { finish_turn() } else { @session.play(:carry_on) }
}

pub fn finish_turn() {
  if not @session.finish_turn() { return }
  @interruption = none
  sound.play(band.fanfare)
  hold_attention()
}

// Fails if the name is refused, and then it's still being asked for.
pub fn add_latecomer(typed: Str) {
  @session.add_latecomer(typed)
  resume()
}

pub fn next_turn() {
  if @may_move_on { @session.next_turn(Seeds.fresh()) }
}

pub fn leave_party() {
  @interruption = none
  @session.end_party()
}

pub fn interrupt(reason: Interruption) {
  @session.stop_stopwatch(now())
  @session.freeze_countdown(now())
  @interruption = reason
  sound.hush()
}

pub fn resume() { @interruption = none }

// Nobody should be ruled against, or miss their go, while they're looking at another window.
task pause_when_away {
  run while @is_marching or @is_choosing

  await Window.wait_for(["blur", "visibilitychange"])
  interrupt(:pause)
}

task count_down {
  run while @is_choosing

  await next_draw()
  @session.run_countdown(now())
  while @turn.has_cards() {
    await sleep(Duration.from_ms(@countdown.time_to_next_second()))
    @session.run_countdown(now())
  }

  sound.announce_news(@turn.parade)
}

task keep_time {
  run while @is_marching

  // `run while` only stops a task at its next wait, which would be after the band had struck up.
  while @is_marching {
    // The marcher's time starts when its ring does.
    await next_draw()
    set_off()
    if @turn.parade.news == :quiet {
      await sleep(time_until(news_delay))
      hear_crowd()
    }

    await sleep(time_until(@time_at_line))
    end_beat()
  }
}

// Starts a beat, or goes on with it after a stop.
fn set_off() {
  if not @turn.has_news() {
    bar = band.bar(@turn.parade.position, F64(@time_at_line) / 1000.0)
    sound.play(band.rest_of(bar, F64(@stopwatch.marched) / 1000.0))
  }

  @session.start_stopwatch(now())
}

// How long it'll be until the marcher at the line has had this much of its time.
fn time_until(time: Int) -> Duration {
  Duration.from_ms(max(time - @stopwatch.time_used(now()), 0))
}

fn hear_crowd() {
  @session.play(:hear_crowd)
  sound.announce_news(@turn.parade)
}

fn end_beat() {
  @session.play(:end_beat)
  if @turn.under_review() is some(mistake) {
    sound.call_to_order(ruling_on(mistake).outburst)
    hold_attention()
  } else {
    // The cards give a player time to think.
    @is_new_record = not @party.friends_shout
      and saved.offer_record(Record { pace: @pace, name: @player_name, score: @turn.score })
  }
}

action hold_attention() {
  restart if running

  await sleep(time_to_notice)
}
