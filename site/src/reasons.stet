// Which placards bear on a mistake, and how. ruling.stet puts this into words.
import ./marcher { Sighting }
import ./rules { Rule, decider, presses_for }
import ./turn { Mistake }

// A change of the rules that the player got ahead of, or fell behind.
pub type Mistiming = obeyed_too_soon(Rule) | dropped_too_soon(Rule) | kept_too_long(Rule)

// Whether the rule at this position fits the marcher, and no newer one that fits names a number.
pub spec fn stands(rules: [Rule], at: Int, seen: Sighting) -> Bool {
  require 0 <= at < rules.size

  rules[at].subject.covers(seen)
    and every later in at + 1..rules.size { not rules[later].decides(seen) }
}

// Whether it fits the marcher, but said otherwise than a newer rule that won.
pub spec fn lost(rules: [Rule], at: Int, seen: Sighting) -> Bool {
  require 0 <= at < rules.size

  rules[at].subject.covers(seen) and any later in at + 1..rules.size {
    stands(rules, later, seen)
      and rules[later].decides(seen)
      and rules[later].effect != rules[at].effect
  }
}

// Of the rules that fit the marcher, those that stand, and the older ones that said otherwise.
pub fn weigh(rules: [Rule], seen: Sighting) -> (List<Rule>, List<Rule>) {
  claim every rule: Rule {
    result.0.has(rule) == any at in 0..rules.size { rules[at] == rule and stands(rules, at, seen) }
  }

  claim every rule: Rule {
    result.1.has(rule) == any at in 0..rules.size { rules[at] == rule and lost(rules, at, seen) }
  }

  // A player who obeyed just the rules that are upheld would have been right.
  claim presses_for(result.0, seen) == presses_for(rules, seen)

  // The judge quotes the first as the winner, and says that any after it doubles it.
  claim every at in 1..result.0.size { result.0[at].effect == :double }

  at = decider(rules, seen) else return (rules.filter(rule => rule.subject.covers(seen)), [])
  upheld = rules[at..].filter(rule => rule.subject.covers(seen))
  (
    upheld,
    rules[..at].filter(rule => rule.subject.covers(seen) and rule.effect != rules[at].effect),
  )
}

// The "count double" that the player seems to have obeyed, though it doesn't reach newer rules.
pub fn outdated_doubling(mistake: Mistake) -> Rule? {
  spec seen = mistake.parade.at_line()
  spec posted = mistake.parade.rules
  claim every rule: Rule {
    (result == rule)
      == (mistake.presses == 2 * presses_for(posted, seen)
        and rule.effect == :double
        and rule.subject.covers(seen)
        and any at in 0..posted.size {
          posted[at] == rule and any later in at + 1..posted.size { posted[later].decides(seen) }
        })
  }

  // The judge never calls a placard too old while upholding it.
  claim every at, rule in posted {
    if result == rule { lost(posted, at, seen) and not stands(posted, at, seen) }
  }

  parade = mistake.parade
  if mistake.presses != 2 * parade.presses_due() { return none }
  at = try decider(parade.rules, parade.at_line())
  parade.rules[..at].first_where(rule => rule.doubles(parade.at_line()))
}

// The presses may have been right under rules that had just changed, or were about to.
pub fn mistiming(mistake: Mistake) -> Mistiming? {
  spec seen = mistake.parade.at_line()
  spec posted = mistake.parade.rules
  claim every rule: Rule {
    (result == :obeyed_too_soon(rule))
      == (mistake.parade.news == :shout(rule)
        and presses_for(posted + [rule], seen) == mistake.presses)
  }

  claim every rule: Rule {
    (result == :dropped_too_soon(rule))
      == (mistake.parade.news is :farewell(at)
        and posted[at] == rule
        and presses_for(posted[..at] + posted[at + 1..], seen) == mistake.presses)
  }

  claim if result is none | some(:kept_too_long(_)) {
    every rule: Rule {
      (result == :kept_too_long(rule))
        == (mistake.last_departure is some(gone)
          and gone.rule == rule
          and presses_for(posted[..gone.placard] + [rule] + posted[gone.placard..], seen)
            == mistake.presses)
    }
  }

  // The judge never blames a rule that has nothing to do with this marcher.
  claim if result is some(:obeyed_too_soon(rule) | :dropped_too_soon(rule) | :kept_too_long(rule)) {
    rule.subject.covers(seen)
  }

  parade = mistake.parade
  if presses_for(parade.next_rules, parade.at_line()) == mistake.presses {
    if parade.news is :shout(rule) { return :obeyed_too_soon(rule) }
    if parade.news is :farewell(placard) { return :dropped_too_soon(parade.rules[placard]) }
  }

  gone = try mistake.last_departure
  former_rules = parade.rules[..gone.placard] + [gone.rule] + parade.rules[gone.placard..]
  if presses_for(former_rules, parade.at_line()) != mistake.presses { return none }
  :kept_too_long(gone.rule)
}
