// When a shout can be cut down to "Except…" or "Unless it’s…", without changing what it means.
import ./amendments { Detail, details_of, narrowed }
import ./marcher { Sighting }
import ./parade { most_placards }
import ./rules { Rule, presses_for }

// A short shout picks out some of the marchers on the placard just before it. `unless_once` also
// says how often to press for them.
pub type Shorthand = except(Detail) | unless(Detail) | unless_once(Detail)

// What a player presses who hears the short shout, and never reads its placard.
spec fn presses_as_heard(short: Shorthand, posted: [Rule], seen: Sighting) -> Int {
  require not posted.is_empty()

  last = posted.size - 1
  :except(detail) | :unless(detail) | :unless_once(detail) = short
  if not (posted[last].subject.covers(seen) and detail.is_true_of(seen)) {
    return presses_for(posted, seen)
  }

  match short {
    :except(_) => 0
    :unless_once(_) => 1
    // This brings back the pressing that the last placard stopped, or one press if there was none.
    :unless(_) => max(presses_for(posted[..last], seen), 1)
  }
}

// It's none unless the rule amends the newest placard, since nobody would know which one was meant.
pub fn shorthand(rule: Rule, posted: [Rule]) -> Shorthand? {
  require 1 <= posted.size <= most_placards

  // A player who goes by a short shout is never ruled against for it.
  claim if result is some(short) {
    every seen: Sighting {
      presses_as_heard(short, posted, seen) == presses_for(posted + [rule], seen)
    }
  }

  // "Except" follows a call to press, and "unless" a call to keep still.
  spec amended = posted[posted.size - 1].effect
  claim if result is some(:except(_)) { amended is :once | :twice }
  claim if result is some(:unless(_) | :unless_once(_)) { amended == :keep_still }

  previous = posted[posted.size - 1]
  detail = try details_of(rule.subject)
    .first_where(detail => narrowed(previous.subject, detail) == rule.subject)

  // After "press twice for cats, except the blue ones", a bare "unless" would promise two presses.
  may_have_stopped_more = posted.any(older => older.effect is :twice | :double)
  match (previous.effect, rule.effect) {
    (:once | :twice, :keep_still) => :except(detail)
    (:keep_still, :once) => if may_have_stopped_more {
      :unless_once(detail)
    } else {
      :unless(detail)
    }
    else => none
  }
}
