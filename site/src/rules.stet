// What a rule says, and how many presses a pile of rules asks for.
import ./marcher { Color, Marcher, Sighting, Sort, Trait }
import ./spectator { Spectator }

pub const most_presses = 4

pub type Presses = Int where 0 <= it <= most_presses

// The marchers that a rule is about. They have to fit every part that's filled in.
pub data Subject {
  color: Color? = none,
  sort: Sort? = none,
  in_hat: Bool = false,
  after: Trait? = none,
}

pub type Effect = keep_still | once | twice | double

// `friend` is the player who picked it, if one did, as a position in the party's names.
pub data Rule { key owner: Spectator, subject: Subject, effect: Effect, friend: Int? = none }

pub fn Subject.covers(self, seen: Sighting) -> Bool {
  spec color_fits = @color is none or @color == seen.marcher.color
  spec sort_fits = if @sort is some(sort) { seen.marcher.answers_to(:sort(sort)) }
  spec hat_fits = if @in_hat { seen.marcher.has_hat }
  spec place_fits = if @after is some(wanted) {
    seen.leader is some(leader) and leader.answers_to(wanted)
  }

  claim result == (color_fits and sort_fits and hat_fits and place_fits)

  if @color is some(color) and not seen.marcher.has(:color(color)) { return false }
  if @sort is some(sort) and not seen.marcher.has(:sort(sort)) { return false }
  if @in_hat and not seen.marcher.has(:hat) { return false }
  wanted = @after else return true
  seen.leader is some(leader) and leader.has(wanted)
}

// The number of presses that an effect names. Doubling names none of its own.
pub table number_named(effect: Effect) -> Presses? {
  :keep_still => 0
  :once       => 1
  :twice      => 2
  :double     => none
}

pub fn Rule.decides(self, seen: Sighting) -> Bool { @effect != :double and @subject.covers(seen) }

pub fn Rule.doubles(self, seen: Sighting) -> Bool { @effect == :double and @subject.covers(seen) }

// The position of the newest rule that names a number for this marcher. Here and below, rules run
// from the oldest to the newest.
pub fn decider(rules: [Rule], seen: Sighting) -> Int? {
  rules.find_last_where(rule => rule.decides(seen))
}

pub fn presses_for(rules: [Rule], seen: Sighting) -> Presses {
  // A marcher that no rule names a number for is left alone.
  claim if every rule in rules { not rule.decides(seen) } { result == 0 }

  // Otherwise the newest rule to name one wins, and only a still newer rule can double that.
  claim every at in 0..rules.size {
    if rules[at].decides(seen)
        and every later in at + 1..rules.size { not rules[later].decides(seen) } {
      is_doubled = any later in at + 1..rules.size { rules[later].doubles(seen) }
      number_named(rules[at].effect) is some(number)
        and result == (if is_doubled { 2 * number } else { number })
    }
  }

  at = decider(rules, seen) else return 0
  number = number_named(rules[at].effect) else panic("a deciding rule names a number")
  if rules[at + 1..].any(rule => rule.doubles(seen)) { 2 * number } else { number }
}

// Nobody should have to wonder whether two doublings make four.
pub spec fn has_one_doubling_at_most(rules: [Rule]) -> Bool {
  every i, a in rules {
    every j, b in rules { i == j or a.effect != :double or b.effect != :double }
  }
}

// A ruling names a placard by its owner, and an owner who goes home takes only one.
pub spec fn has_one_placard_each(rules: [Rule]) -> Bool {
  every i, a in rules {
    every j, b in rules { i == j or a.owner != b.owner }
  }
}

// A player can trust the newest placard without reading the others, and can skip it for a marcher
// that it doesn't mention.
pub proof fn newest_rule_can_be_trusted(rules: [Rule], seen: Sighting) {
  require not rules.is_empty()

  spec older = rules[..rules.size - 1]
  spec newest = rules[rules.size - 1]
  spec presses = presses_for(rules, seen)
  claim if not newest.subject.covers(seen) { presses == presses_for(older, seen) }
  claim if newest.subject.covers(seen) and newest.effect == :keep_still { presses == 0 }
  claim if newest.subject.covers(seen) and newest.effect == :once { presses == 1 }
  claim if newest.subject.covers(seen) and newest.effect == :twice { presses == 2 }
  claim if newest.subject.covers(seen)
      and newest.effect == :double
      and not older.any(rule => rule.effect == :double) {
    presses == 2 * presses_for(older, seen)
  }
}

// Nobody is ruled against over something that a placard doesn't mention. The marcher ahead matters
// only to an "after", the first marcher comes after nothing, and a hat never gets a marcher off.
pub proof fn only_what_is_named_matters(subject: Subject, seen: Sighting, other: Sighting) {
  spec fits = subject.covers(seen)
  spec marcher = seen.marcher
  claim if subject.color is none {
    fits == subject.covers(Sighting {
      ..seen,
      marcher: Marcher { ..marcher, color: other.marcher.color },
    })
  }

  claim if subject.sort is none {
    fits == subject.covers(Sighting {
      ..seen,
      marcher: Marcher { ..marcher, kind: other.marcher.kind },
    })
  }

  claim if fits {
    subject.covers(Sighting { ..seen, marcher: Marcher { ..marcher, has_hat: true } })
  }

  claim if subject.after is none {
    fits == subject.covers(Sighting { ..seen, leader: other.leader })
  }

  claim if subject.after is not none and seen.leader is none { not fits }
}

// What someone gets by obeying each placard in turn, and doubling whenever one says to.
spec fn obeyed_in_turn(rules: [Rule], seen: Sighting) -> Int {
  newest = rules.last() else return 0
  so_far = obeyed_in_turn(rules[..rules.size - 1], seen)
  if not newest.subject.covers(seen) { return so_far }
  match newest.effect {
    :keep_still => 0
    :once => 1
    :twice => 2
    :double => 2 * so_far
  }
}

// With only one doubling, a player who reads the placards that way is never ruled against.
pub proof fn placards_can_be_obeyed_in_turn(rules: [Rule], seen: Sighting) {
  require has_one_doubling_at_most(rules)
  claim presses_for(rules, seen) == obeyed_in_turn(rules, seen)

  if not rules.is_empty() {
    placards_can_be_obeyed_in_turn(rules[..rules.size - 1], seen)
  }
}
