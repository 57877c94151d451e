// Which friend, if any, gets the credit for a mistake.
import ./rules { presses_for }
import ./turn { Mistake }

// Whether the placard at this position is a friend's, and the presses would have been right without
// it. The parade's `rules` are just those in force for the marcher at the line.
spec fn tripped(mistake: Mistake, at: Int) -> Bool {
  require 0 <= at < mistake.parade.rules.size

  posted = mistake.parade.rules
  posted[at].friend is not none
    and presses_for(posted[..at] + posted[at + 1..], mistake.parade.at_line()) == mistake.presses
}

pub fn catcher(mistake: Mistake) -> Int? {
  spec posted = mistake.parade.rules
  claim (result is none) == every at in 0..posted.size { not tripped(mistake, at) }
  claim every at, rule in posted {
    if tripped(mistake, at) and every later in at + 1..posted.size { not tripped(mistake, later) } {
      result == rule.friend
    }
  }

  // Nobody is credited for a placard that has nothing to do with this marcher.
  claim if result is not none {
    any rule in posted {
      rule.friend == result and rule.subject.covers(mistake.parade.at_line())
    }
  }

  (rules, seen) = (mistake.parade.rules, mistake.parade.at_line())
  for at, rule in reverse rules {
    friend = rule.friend else continue
    if presses_for(rules[..at] + rules[at + 1..], seen) == mistake.presses { return friend }
  }

  none
}
