// The cards that a waiting friend chooses a shout from.
import ./parade { Parade, soon }
import ./rules { Rule, presses_for }
import ./shorthand { shorthand }

pub const most_cards = 3

// Whether it would make no difference to the next four marchers which of the two was posted.
pub spec fn are_alike(a: Rule, b: Rule, parade: Parade) -> Bool {
  every places in 1..=4 {
    presses_for(parade.rules + [a], parade.coming(places))
      == presses_for(parade.rules + [b], parade.coming(places))
  }
}

fn give_same_answers(a: Rule, b: Rule, parade: Parade) -> Bool {
  claim result == are_alike(a, b, parade)

  (with_a, with_b) = (parade.rules + [a], parade.rules + [b])
  for places in 1..=soon {
    seen = parade.coming(places)
    if presses_for(with_a, seen) != presses_for(with_b, seen) { return false }
  }

  true
}

// Whether it would be shouted as "Except…" or "Unless it’s…".
fn is_short(rule: Rule, parade: Parade) -> Bool { shorthand(rule, parade.rules) is not none }

// Takes the earliest ideas that will do. A short shout goes in first, so that no other card can
// crowd it out by giving the same answers.
pub fn deal(ideas: [Rule], parade: Parade) -> List<Rule> {
  claim result.size <= 3
  claim every card in result { ideas.has(card) and parade.would_post(card) }
  claim every later, card in result {
    every earlier in 0..later { not are_alike(result[earlier], card, parade) }
  }

  // There are fewer than three only if every other idea would repeat one of them.
  claim if result.size < 3 {
    every idea in ideas {
      if parade.would_post(idea) {
        any card in result { are_alike(card, idea, parade) }
      }
    }
  }

  claim if any idea in ideas { parade.would_post(idea) and is_short(idea, parade) } {
    any card in result { is_short(card, parade) }
  }

  var cards = List<Rule>()
  if ideas.first_where(idea => parade.would_post(idea) and is_short(idea, parade)) is some(short) {
    cards.push(short)
  }

  spec shorts = cards
  for at, idea in ideas {
    // The short shout stays, and while there's room, an idea is only passed over as a repeat.
    invariant cards.size <= 3 and every card in shorts { cards.has(card) }
    invariant cards.size == 3 or every passed in ideas[..at] {
      if parade.would_post(passed) {
        any card in cards { are_alike(card, passed, parade) }
      }
    }

    if cards.size < most_cards
        and parade.would_post(idea)
        and not cards.any(card => give_same_answers(card, idea, parade)) {
      cards.push(idea)
    }
  }

  cards
}
