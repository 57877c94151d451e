// What the judge says about a mistake.
import ./marcher { Sighting }
import ./rules { Rule, decider, presses_for }
import ./spectator { Spectator }
import ./turn { Mistake }
import ./wording { capitalized, command, marcher_name }

pub data Ruling {
  outburst: Text,
  finding: Text,               // What was owed, and what was done.
  grounds: Text,               // Why it was owed.
  upheld: List<Spectator>,     // The owners of the placards that gave the answer.
  overruled: List<Spectator>,  // The owners of those that fit the marcher, but lost.
}

const outbursts: List<Text> = [
  "Order! Order!",
  "Preposterous!",
  "The Court is aghast.",
  "Never in all my years!",
  "Tut, and furthermore, tut.",
  "A flagrant irregularity!",
  "My wig positively curls.",
  "Let the record show a blunder.",
  "Is nothing sacred?",
  "The bylaws weep.",
  "I shall be writing to the papers.",
]

pub fn ruling_on(mistake: Mistake) -> Ruling {
  parade = mistake.parade
  (upheld, overruled) = weigh(parade.rules, parade.at_line())
  reasons = [grounds(upheld, overruled), misunderstanding(mistake) else ""]
  Ruling {
    outburst: outbursts[(parade.position + Int(parade.marchers[0].kind)) % outbursts.size],
    finding: finding(mistake),
    grounds: reasons.join(" ").trim(),
    upheld: upheld.map(rule => rule.owner),
    overruled: overruled.map(rule => rule.owner),
  }
}

// Of the rules that fit the marcher, those that stand, and the older ones that said otherwise.
fn weigh(rules: [Rule], seen: Sighting) -> (List<Rule>, List<Rule>) {
  at = decider(rules, seen) else return (rules.filter(rule => rule.subject.covers(seen)), [])
  upheld = rules[at..].filter(rule => rule.subject.covers(seen))
  (
    upheld,
    rules[..at].filter(rule => rule.subject.covers(seen) and rule.effect != rules[at].effect),
  )
}

fn finding(mistake: Mistake) -> Text {
  seen = mistake.parade.at_line()
  var accused = "A {marcher_name(seen.marcher)}"
  if seen.leader is some(leader)
      and mistake.parade.rules.any(
        rule => rule.subject.after is not none and rule.subject.covers(seen)
      ) {
    accused += ", coming after a {marcher_name(leader)},"
  }

  "{accused} is owed {owed(mistake.parade.presses_due())}. You {deed(mistake.presses)}."
}

fn owed(presses: Int) -> Text {
  match presses {
    0 => "no press whatsoever"
    1 => "precisely one press"
    else => "precisely {presses} presses"
  }
}

fn deed(presses: Int) -> Text {
  match presses {
    0 => "did not stir"
    1 => "pressed once"
    2 => "pressed twice"
    else => "pressed {presses} times"
  }
}

fn grounds(upheld: [Rule], overruled: [Rule]) -> Text {
  winner = upheld.first() else return "No placard so much as mentions it."
  if winner.effect == :double {
    return "{who(winner)} said “{command(winner)}”, but twice nothing is nothing."
  }

  var sentence = "{who(winner)} said “{command(winner)}”"
  if overruled.last() is some(loser) { sentence += ", which overrules {whom(loser)}" }
  doubler = upheld.get(1) else return "{sentence}."
  remark = if winner.effect == :keep_still { ", but twice nothing is nothing" } else { "" }
  "{sentence}. {who(doubler)} doubles it{remark}."
}

// The presses may have been right under rules that had just changed, or were about to.
fn misunderstanding(mistake: Mistake) -> Text? {
  parade = mistake.parade
  if presses_for(parade.next_rules, parade.at_line()) == mistake.presses {
    if parade.news is :shout(rule) { return "{who(rule)} shouted too late for this one." }
    if parade.news is :farewell(placard) { return "{who(parade.rules[placard])} had not yet left." }
  }

  gone = try mistake.last_departure
  former_rules = parade.rules[..gone.placard] + [gone.rule] + parade.rules[gone.placard..]
  if presses_for(former_rules, parade.at_line()) != mistake.presses { return none }
  "The rule that {whom(gone.rule)} took home is void."
}

fn who(rule: Rule) -> Text { capitalized(rule.owner.title) }

fn whom(rule: Rule) -> Str { rule.owner.title }

// What the judge makes of a finished turn.
pub table honor(score: Int) -> Str {
  ..=7    => "a Public Nuisance"
  8..=14  => "an Innocent Bystander"
  15..=24 => "a Junior Clerk of the Parade"
  25..=39 => "a Deputy Inspector of Hats"
  40..=59 => "Keeper of the Exceptions"
  60..=99 => "Grand Marshal of the Ducks"
  else    => "Lord High Pedant of the Realm"
}
