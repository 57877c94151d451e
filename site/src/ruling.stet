// What the judge says about a mistake.
import ./catches { catcher }
import ./parade { Parade }
import ./reasons { Mistiming, lost, mistiming, outdated_doubling, stands, weigh }
import ./rules { Rule }
import ./spectator { Spectator }
import ./turn { Mistake }
import ./wording { capitalized, command, marcher_name }

pub data Ruling {
  outburst: Text,
  finding: Text,               // What was owed, and what was done.
  grounds: Text,               // Why it was owed.
  upheld: List<Spectator>,     // The owners of the placards that gave the answer.
  overruled: List<Spectator>,  // The owners of those that fit the marcher, but lost.
  catcher: Int?,               // The friend who gets the credit.
}

const outbursts: List<Text> = [
  "Order! Order!",
  "Preposterous!",
  "The Court is aghast.",
  "Never in all my years!",
  "Tut, and furthermore, tut.",
  "A flagrant irregularity!",
  "My wig positively curls.",
  "Let the record show a blunder.",
  "Is nothing sacred?",
  "The bylaws weep.",
  "I shall be writing to the papers.",
]

pub fn ruling_on(mistake: Mistake) -> Ruling {
  spec posted = mistake.parade.rules
  spec seen = mistake.parade.at_line()
  claim every at, rule in posted { result.upheld.has(rule.owner) == stands(posted, at, seen) }
  claim every at, rule in posted { result.overruled.has(rule.owner) == lost(posted, at, seen) }

  // No placard is marked both ways, and none is marked before it's in force.
  claim every owner in result.upheld { not result.overruled.has(owner) }
  claim every owner in result.upheld + result.overruled {
    any rule in posted { rule.owner == owner }
  }

  // A panic here would blank the screen, and leave the mistake with no ruling at all.
  claim never panics

  parade = mistake.parade
  (upheld, overruled) = weigh(parade.rules, parade.at_line())
  var sentences = if upheld.is_empty() {
    lack_of_grounds(parade)
  } else {
    grounds(upheld, overruled, outdated_doubling(mistake))
  }

  if mistiming(mistake) is some(slip) { sentences += " {remark(slip)}" }
  Ruling {
    outburst: outbursts[(parade.position + Int(parade.marchers[0].kind)) % outbursts.size],
    finding: finding(mistake),
    grounds: sentences,
    upheld: upheld.map(rule => rule.owner),
    overruled: overruled.map(rule => rule.owner),
    catcher: catcher(mistake),
  }
}

fn finding(mistake: Mistake) -> Text {
  seen = mistake.parade.at_line()
  var accused = "A {marcher_name(seen.marcher)}"
  if seen.leader is some(leader)
      and mistake.parade.rules.any(
        rule => rule.subject.after is not none and rule.subject.covers(seen)
      ) {
    accused += ", coming after a {marcher_name(leader)},"
  }

  "{accused} is owed {owed(mistake.parade.presses_due())}. You {deed(mistake.presses)}."
}

fn owed(presses: Int) -> Text {
  match presses {
    0 => "no press whatsoever"
    1 => "precisely one press"
    else => "precisely {presses} presses"
  }
}

fn deed(presses: Int) -> Text {
  match presses {
    0 => "did not stir"
    1 => "pressed once"
    2 => "pressed twice"
    else => "pressed {presses} times"
  }
}

// A shout's placard is on show before it's in force, and may well mention the marcher.
fn lack_of_grounds(parade: Parade) -> Text {
  if parade.news is :shout(rule) and rule.subject.covers(parade.at_line()) {
    "No placard that’s yet in force mentions it."
  } else {
    "No placard so much as mentions it."
  }
}

fn grounds(upheld: [Rule], overruled: [Rule], outdated: Rule?) -> Text {
  require not upheld.is_empty()

  winner = upheld[0]
  if winner.effect == :double {
    return "{who(winner)} said “{command(winner)}”, but twice nothing is nothing."
  }

  var sentence = "{who(winner)} said “{command(winner)}”"
  if overruled.last() is some(loser) and outdated != loser {
    sentence += ", which overrules {whom(loser)}"
  }

  if outdated is some(rule) {
    sentence += ". {who(rule)}’s “{command(rule)}” is too old to apply"
  }

  doubler = upheld.get(1) else return "{sentence}."
  aside = if winner.effect == :keep_still { ", but twice nothing is nothing" } else { "" }
  "{sentence}. {who(doubler)} doubles it{aside}."
}

fn remark(slip: Mistiming) -> Text {
  match slip {
    :obeyed_too_soon(rule) => "{who(rule)} shouted too late for this one."
    :dropped_too_soon(rule) => "{who(rule)} had not yet left."
    :kept_too_long(rule) => "The rule that {whom(rule)} took home is void."
  }
}

fn who(rule: Rule) -> Text { capitalized(rule.owner.title) }

fn whom(rule: Rule) -> Str { rule.owner.title }

// What the judge makes of a finished turn.
pub table honor(score: Int) -> Str {
  ..=7    => "a Public Nuisance"
  8..=14  => "an Innocent Bystander"
  15..=24 => "a Junior Clerk of the Parade"
  25..=39 => "a Deputy Inspector of Hats"
  40..=59 => "Keeper of the Exceptions"
  60..=99 => "Grand Marshal of the Ducks"
  else    => "Lord High Pedant of the Realm"
}
