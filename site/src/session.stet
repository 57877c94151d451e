// The party and the turn on the screen. They're one value, so that no handler can give a turn's
// score to the wrong player, or count it twice.
import ./countdown { Countdown }
import ./names { is_same_name, tidied }
import ./party { Party }
import ./rules { Rule }
import ./stopwatch { Stopwatch }
import ./turn { Turn }

pub type Stage = welcome | ready | playing | verdict

// What can happen during a turn.
pub type Move = press | pick(card: Int) | hear_crowd | end_beat | carry_on

pub type Session {
  pub readonly stage: Stage,
  pub readonly party: Party,
  pub readonly player: Int,  // Whose turn is on the screen.
  pub readonly turn: Turn,
  pub readonly stopwatch: Stopwatch = Stopwatch(),
  pub readonly countdown: Countdown = Countdown(),
}
  claim 0 <= @player < @party.names.size
  // Only the player who's up ever plays, and under the opening instruction of their round.
  claim if @stage is :ready | :playing {
    @player == @party.player_up() and @turn.parade.rules[0] == @party.opening()
  }
  // Nobody inherits a point, a press, a mistake or a stop from the turn before.
  claim if @stage == :ready {
    @turn.score == 0 and @turn.presses == 0 and @turn.mistakes.is_empty()
  }
  claim if @stage == :ready { @stopwatch == Stopwatch() }
  // No time runs during a ruling or the cards, so a stop there adds nothing and uses nothing up.
  claim if @turn.is_standing_still() { @stopwatch.started_at is none }
  // The party's waiting friends do the shouting, starting each turn with the one after the player.
  // A latecomer has no part in a turn that's over.
  claim if @stage is :ready | :playing { @turn.friends == @party.shouters(@player) }
  claim every friend in @turn.friends { 0 <= friend < @party.names.size and friend != @player }
  claim if @stage is :ready | :playing and @turn.chooser() is some(friend) {
    friend == (@player + 1 + @turn.goes % (@party.names.size - 1)) % @party.names.size
      and friend != @player
  }
  claim if @stage == :ready { @turn.goes == 0 and not @turn.has_cards() }
  // The marcher at the line has all of its time ahead of it until a card is chosen.
  claim if @turn.is_standing_still() { @stopwatch.marched == 0 and @stopwatch.time_added() == 0 }
  // Each friend's countdown starts from the top.
  claim @turn.has_cards() or @countdown == Countdown()
  // The score in a verdict is the latest of the player that it names, and the next on the list is
  // up.
  claim if @stage == :verdict { @party.turns_of(@player).last() == @turn.score }
  claim if @stage == :verdict { @party.player_up() == (@player + 1) % @party.names.size }

pub fn Session.new() -> Session {
  claim result.stage == :welcome

  Session { ..lined_up(Party([]), 0), stage: :welcome }
}

fn lined_up(take party: Party, seed: Int) -> Session {
  player = party.player_up()
  turn = Turn(party.opening(), seed, friends: party.shouters(player))
  Session { stage: :ready, player, turn, party }
}

// The party as it would stand if the turn ended here, which is what a reload leaves.
pub fn Session.party_so_far(self) -> Party {
  claim result.names == @party.names and result.friends_shout == @party.friends_shout
  claim result.scores() == @party.scores() + (if @stage == :playing { [@turn.score] } else { [] })

  // No score is lost, counted twice or given to another player.
  claim every player in 0..@party.names.size {
    result.turns_of(player)
      == @party.turns_of(player)
        + (if @stage == :playing and player == @player { [@turn.score] } else { [] })
  }

  // Nor is a catch, and nobody earns one in their own turn.
  claim result.catches == @party.catches + (if @stage == :playing { @turn.catches } else { [] })
  claim result.catches_by(@player) == @party.catches_by(@player)

  // Nobody gets a second go at a parade that has started, or misses one that hasn't.
  claim if @stage == :ready { result.player_up() == @player }
  claim if @stage is :playing | :verdict { result.player_up() == (@player + 1) % @party.names.size }

  var party = copy @party
  if @stage == :playing { party.finish_turn(@turn.score, catches: @turn.catches) }
  party
}

// The party may be a new one, or one that was kept.
pub fn Session.start_party(edit self, party: Party, seed: Int) {
  claim @stage == :ready and @party == party and @party_so_far() == party

  self = lined_up(party, seed)
}

pub fn Session.start_parade(edit self) {
  claim identical(self, Session { ..old self, stage: @stage })
  claim @stage == (if old @stage == :ready { :playing } else { old @stage })

  if @stage == :ready { @stage = :playing }
}

pub fn Session.start_stopwatch(edit self, now: Int) {
  claim identical(self, Session { ..old self, stopwatch: @stopwatch })
  claim @stopwatch.stops == old @stopwatch.stops
  claim @stopwatch.time_added() == old @stopwatch.time_added()
  claim @stopwatch.time_used(now) == old @stopwatch.time_used(now)
  claim if @stage == :playing and not @turn.is_standing_still() {
    @stopwatch.started_at is not none
  }

  if @stage == :playing and not @turn.is_standing_still() { @stopwatch.start(now) }
}

pub fn Session.stop_stopwatch(edit self, now: Int) {
  claim identical(self, Session { ..old self, stopwatch: @stopwatch })
  claim if @stage == :ready or @turn.is_standing_still() { identical(self, old self) }
  claim every later: Int { @stopwatch.time_used(later) == old @stopwatch.time_used(now) }
  claim if old @stopwatch.started_at is not none {
    @stopwatch.stops == old @stopwatch.stops + 1
      and @stopwatch.time_added()
        == old @stopwatch.time_added() + (if old @stopwatch.stops < 3 { 1000 } else { 0 })
  }

  @stopwatch.stop(now)
}

// Starts the countdown or brings it up to date. Once it has run out, the friend has missed their
// go.
pub fn Session.run_countdown(edit self, now: Int) {
  spec is_choosing = (old @stage) == :playing and old @turn.has_cards()
  spec left = old @countdown.left_at(now)
  claim identical(self, Session { ..old self, turn: @turn, countdown: @countdown })
  claim if not is_choosing { identical(self, old self) }
  claim if is_choosing and left > 0 {
    identical(@turn, old @turn)
      and every later: Int { @countdown.left_at(later) == left - (later - now) }
  }

  claim if is_choosing and left <= 0 {
    @turn.has_posted(Rule { ..old @turn.cards[0], friend: none }, old @turn)
  }

  if @stage != :playing or not @turn.has_cards() { return }
  @countdown.run(now)
  if @countdown.left <= 0 {
    @turn.miss_go()
    @countdown = Countdown()
  }
}

pub fn Session.freeze_countdown(edit self, now: Int) {
  claim identical(self, Session { ..old self, countdown: @countdown })
  claim every later: Int { @countdown.left_at(later) == old @countdown.left_at(now) }

  @countdown.freeze(now)
}

pub fn Session.play(edit self, move: Move) {
  claim identical(self, Session {
    ..old self,
    turn: @turn,
    stopwatch: @stopwatch,
    countdown: @countdown,
  })

  claim if @stage != :playing { identical(self, old self) }

  // A point is earned by the right answer when the beat ends, and in no other way.
  spec is_right =
    not old @turn.is_standing_still() and old @turn.presses == old @turn.parade.presses_due()
  claim @turn.score
    == old @turn.score + (if @stage == :playing and move == :end_beat and is_right { 1 } else { 0 })

  // Every press counts once, and nothing but a wrong number at the beat's end is a mistake.
  spec is_marching = (old @stage) == :playing and not old @turn.is_standing_still()
  claim if is_marching and move != :end_beat {
    @turn.presses == old @turn.presses + (if move == :press { 1 } else { 0 })
      and @turn.parade.presses_due() == old @turn.parade.presses_due()
  }

  claim if is_marching { @turn.is_halted == (move == :end_beat and not is_right) }

  // While there are cards, the only move that counts is to pick one, and that's what is posted.
  claim if @stage == :playing and old @turn.has_cards() {
    if move is :pick(at) and old @turn.cards.get(at) is some(card) {
      @turn.has_posted(Rule { ..card, friend: old @turn.chooser() }, old @turn)
    } else {
      identical(self, old self)
    }
  }

  // Each marcher is timed from nothing, and no move gives the turn its three stops again.
  claim @stopwatch.stops == old @stopwatch.stops
  claim if is_marching and move == :end_beat {
    @stopwatch.marched == 0 and @stopwatch.time_added() == 0
  }

  claim if move != :end_beat { @stopwatch == old @stopwatch }

  if @stage != :playing { return }
  match move {
    :press => @turn.press()
    :pick(card) => {
      @turn.pick(card)
      if not @turn.has_cards() { @countdown = Countdown() }
    }
    :hear_crowd => @turn.hear_crowd()
    :end_beat => {
      @turn.end_beat()
      @stopwatch.end_beat()
    }
    :carry_on => @turn.carry_on()
  }
}

// Returns false if no turn was being played.
pub fn Session.finish_turn(edit self) -> Bool {
  claim result == (old @stage == :playing)
  claim if not result { identical(self, old self) }
  claim identical(self, Session { ..old self, stage: @stage, party: @party })
  claim if result {
    @stage == :verdict
      and @party.names == old @party.names
      and @party.scores() == old @party.scores() + [@turn.score]
      and @party.catches == old @party.catches + @turn.catches
  }

  // It makes no difference whether a reload comes before the verdict or after it.
  claim @party_so_far() == old @party_so_far()

  // The score goes to the player who earned it, and nobody else's scores change.
  claim if result {
    every player in 0..@party.names.size {
      @party.turns_of(player)
        == old @party.turns_of(player) + (if player == @player { [@turn.score] } else { [] })
    }
  }

  if @stage != :playing { return false }
  @party.finish_turn(@turn.score, catches: @turn.catches)
  @stage = :verdict
  true
}

pub fn Session.takes_latecomers(self) -> Bool { @stage == :verdict and @party.has_company() }

pub fn Session.add_latecomer(edit self, typed: Str) {
  spec name = tidied(typed)
  spec is_open = (old @stage) == :verdict and old @party.names.size >= 2
  spec is_new =
    not name.is_empty() and not (old @party.names).any(other => is_same_name(other, name))
  claim fails == (is_open and not is_new)
  claim if not (is_open and is_new) { identical(self, old self) }
  claim identical(self, Session { ..old self, party: @party })
  claim @party.rounds == old @party.rounds and @party.catches == old @party.catches
  claim @party.friends_shout == old @party.friends_shout

  // The round of the turn on the verdict goes on, even if that turn had ended it.
  claim if is_open and is_new {
    @party.names == old @party.names + [name]
      and @party.player_up() == @player + 1
      and @party.round() == old @party.round() - (if old @party.player_up() == 0 { 1 } else { 0 })
  }

  // A reload would find them there.
  claim if is_open { @party_so_far() == @party }

  if @takes_latecomers() { @party.add_latecomer(typed) }
}

pub fn Session.next_turn(edit self, seed: Int) {
  claim @party == old @party
  claim if old @stage == :verdict {
    @stage == :ready and @player == (old @player + 1) % @party.names.size
  } else {
    identical(self, old self)
  }

  if @stage == :verdict { self = lined_up(@party, seed) }
}

pub fn Session.end_party(edit self) {
  claim @stage == :welcome

  @stage = :welcome
}
