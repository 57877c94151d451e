// One player's turn, which lasts until their third mistake.
import ./cards { are_alike }
import ./catches { catcher }
import ./crowd { Crowd }
import ./parade { Parade, any_friend_may_post }
import ./rules { Rule, presses_for }

pub const mistakes_allowed = 3

// A rule that's been taken home, and where it stood in the pile.
pub data Departure { rule: Rule, placard: Int } where placard >= 1

// All that the judge needs to explain a mistake.
pub data Mistake { parade: Parade, presses: Int, last_departure: Departure? = none }
  where presses != parade.presses_due() and (last_departure?.placard else 0) <= parade.rules.size

pub type Turn {
  crowd: Crowd,
  pub readonly parade: Parade,
  pub readonly presses: Int = 0,  // For the marcher at the line.
  pub readonly score: Int = 0,
  pub readonly mistakes: List<Mistake> = [],
  pub readonly is_halted: Bool = false,  // The parade stops for each ruling.
  last_departure: Departure? = none,
  pub readonly friends: List<Int>,       // Those who take it in turns to shout, if any do.
  pub readonly goes: Int = 0,            // That the friends have had, or missed.
  pub readonly catches: List<Int> = [],  // The friend who made each.
  pub readonly cards: List<Rule> = [],   // The parade stands still while there are any.
}
  // Each marcher is judged once, as a point or as a mistake.
  claim @score + @mistakes.size == @parade.position + (if @is_halted { 1 } else { 0 })
  claim @mistakes.size <= mistakes_allowed and (@is_halted or @mistakes.size < mistakes_allowed)
  claim @score >= 0 and @presses >= 0
  // The parade never stops without a mistake to rule on, and that's the marcher still at the line.
  claim if @is_halted {
    @mistakes.last() is some(mistake) and mistake.parade == @parade and mistake.presses == @presses
  }
  claim if @last_departure is some(gone) { gone.placard <= @parade.rules.size }
  // Cards come before any press. Each can be posted, and no two give the same answers.
  claim @goes >= 0 and @cards.size <= 3
  claim @cards.is_empty() or (not @friends.is_empty() and not @is_halted and @presses == 0)
  claim every card in @cards { @parade.would_post(card) }
  claim every later, card in @cards {
    every earlier in 0..later { not are_alike(@cards[earlier], card, @parade) }
  }
  // A placard bears only a waiting friend's name, and each mistake earns one of them a catch at
  // most.
  claim every rule in @parade.rules + @parade.next_rules {
    if rule.friend is some(friend) { @friends.has(friend) }
  }
  claim @catches == @mistakes.filter_map(mistake => catcher(mistake))
  claim @catches.size <= @mistakes.size and every friend in @catches { @friends.has(friend) }

pub fn Turn.new(opening: Rule, seed: Int, friends: List<Int> = []) -> Turn {
  require opening.friend is none
  claim result.score == 0 and result.presses == 0 and result.mistakes.is_empty()
  claim result.parade.rules == [opening] and result.parade.news == :quiet
  claim result.last_departure is none
  claim result.friends == friends and result.goes == 0 and result.cards.is_empty()

  var crowd = Crowd(seed)
  parade = crowd.line_up(opening)
  Turn { crowd, parade, friends }
}

pub fn Turn.is_over(self) -> Bool { @mistakes.size == mistakes_allowed }

pub fn Turn.has_cards(self) -> Bool { not @cards.is_empty() }

pub fn Turn.is_standing_still(self) -> Bool { @is_halted or @has_cards() }

// The friend whose cards are on show.
pub fn Turn.chooser(self) -> Int? {
  if @has_cards() { @friends[@goes % @friends.size] } else { none }
}

// The mistake that the parade has stopped for.
pub fn Turn.under_review(self) -> Mistake? {
  claim (result is not none) == @is_halted
  claim if result is some(mistake) { mistake.parade == @parade and mistake.presses == @presses }

  if @is_halted { @mistakes.last() } else { none }
}

pub fn Turn.press(edit self) {
  claim identical(self, Turn { ..old self, presses: @presses })
  claim @presses == old @presses + (if @is_standing_still() { 0 } else { 1 })

  if not @is_standing_still() { @presses += 1 }
}

// Whether this beat has a shout or a farewell in it, or is about to.
pub fn Turn.has_news(self) -> Bool {
  claim if @parade.news != :quiet { result }

  @parade.news != :quiet or @crowd.has_something_to_say(@parade)
}

pub fn Turn.hear_crowd(edit self) {
  // Whatever the crowd does, presses that were right a moment ago are still right.
  claim @parade.presses_due() == old @parade.presses_due() and @presses == old @presses
  claim @score == old @score and @mistakes == old @mistakes
  claim @parade.rules == old @parade.rules and @parade.marchers == old @parade.marchers
  claim @is_halted == old @is_halted and @last_departure == old @last_departure
  claim @friends == old @friends and @goes == old @goes and @cards == old @cards
  claim if @is_standing_still() or not old @parade.is_open_to_news() { @parade == old @parade }

  // News never comes in a beat that wasn't held for it.
  claim if not old @has_news() { @parade == old @parade }

  if not @is_standing_still() { @crowd.speak(edit @parade) }
}

// Whether this is the earlier turn, after its friend's go has ended with this shout.
pub spec fn Turn.has_posted(self, rule: Rule, earlier: Turn) -> Bool {
  @parade.news == :shout(rule)
    and @parade.next_rules == earlier.parade.rules + [rule]
    and @parade.rules == earlier.parade.rules
    and @parade.position == earlier.parade.position
    and @parade.marchers == earlier.parade.marchers
    and identical(self, Turn {
      ..earlier,
      crowd: @crowd,
      parade: @parade,
      goes: earlier.goes + 1,
      cards: [],
    })
}

// The friend picks the card at this position, if there is one.
pub fn Turn.pick(edit self, at: Int) {
  claim if old @cards.get(at) is some(card) {
    @has_posted(Rule { ..card, friend: old @chooser() }, old self)
  } else {
    identical(self, old self)
  }

  // No choice changes what the marcher at the line is owed, or has had.
  claim @parade.presses_due() == old @parade.presses_due() and @presses == old @presses

  card = @cards.get(at) else return
  @post(card, @chooser())
}

// The crowd shouts the first card, for nobody.
pub fn Turn.miss_go(edit self) {
  claim if old @cards.first() is some(card) {
    @has_posted(Rule { ..card, friend: none }, old self)
  } else {
    identical(self, old self)
  }

  claim @parade.presses_due() == old @parade.presses_due() and @presses == old @presses

  card = @cards.first() else return
  @post(card, none)
}

fn Turn.post(edit self, card: Rule, friend: Int?) {
  proved require @cards.has(card) and (friend is none or friend == @chooser())

  proof any_friend_may_post(@parade, card, friend)
  @cards = []
  @goes += 1
  @crowd.post(edit @parade, Rule { ..card, friend })
}

// The rule that went home most recently, once the marcher at the line has left it.
spec fn Turn.departure_after_step(self) -> Departure? {
  :farewell(placard) = @parade.news else return @last_departure
  Departure { rule: @parade.rules[placard], placard }
}

// Judges the marcher at the line. Only the exact number of presses lets the parade go on.
pub fn Turn.end_beat(edit self) {
  spec is_right = old @presses == presses_for(old @parade.rules, old @parade.at_line())
  spec is_marching = not old @is_standing_still()
  spec moves_on = is_marching and is_right
  claim if not is_marching { identical(self, old self) }
  claim if moves_on { @parade.follows(old @parade) } else { @parade == old @parade }
  claim @last_departure
    == (if moves_on { old @departure_after_step() } else { old @last_departure })
  claim @friends == old @friends and @goes == old @goes
  claim if moves_on {
    @score == old @score + 1 and @mistakes == old @mistakes and not @is_halted and @presses == 0
  }

  claim if is_marching and not is_right {
    @score == old @score
      and @under_review() is some(mistake)
      and mistake.parade == old @parade
      and mistake.presses == old @presses
      and mistake.last_departure == old @last_departure
      and @mistakes == old @mistakes + [mistake]
  }

  if @is_standing_still() { return }
  if @presses == @parade.presses_due() {
    @move_on()
  } else {
    mistake = Mistake { parade: @parade, presses: @presses, last_departure: @last_departure }
    if catcher(mistake) is some(friend) { @catches.push(friend) }
    @mistakes.push(mistake)
    @is_halted = true
  }
}

// Goes on after a ruling, unless that was the last.
pub fn Turn.carry_on(edit self) {
  claim @score == old @score and @mistakes == old @mistakes
  claim @friends == old @friends and @goes == old @goes
  claim if old @is_halted and not @is_over() {
    not @is_halted
      and @presses == 0
      and @parade.follows(old @parade)
      and @last_departure == old @departure_after_step()
  } else {
    identical(self, old self)
  }

  if @is_halted and not @is_over() { @move_on() }
}

// The marcher at the line leaves it, and earns a point unless it has just had a ruling.
fn Turn.move_on(edit self) {
  require not @is_over() and not @has_cards()

  if @parade.news is :farewell(placard) {
    @last_departure = Departure { rule: @parade.rules[placard], placard }
  }

  @parade.step(@crowd.newcomer(@parade.next_rules, @parade.marchers.last()))
  if not @is_halted { @score += 1 }
  @presses = 0
  @is_halted = false
  if not @friends.is_empty() { @cards = @crowd.offer_cards(@parade) }
}
