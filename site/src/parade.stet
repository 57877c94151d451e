// The marchers and the posted rules, and the only ways in which the rules can change. The crowd may
// propose anything, and this file refuses whatever would be unfair or pointless.
import ./marcher { Marcher, Sighting }
import ./rules { Presses, Rule, has_one_doubling_at_most, has_one_placard_each, presses_for }

// "Coming soon" means among this many marchers behind the one at the line.
pub const soon = 4

// This counts the opening instruction.
pub const most_placards = 7

// What the crowd has called out during this beat. It takes effect as the next marcher steps up.
pub type News = quiet | shout(Rule) | farewell(placard: Int)

// The marcher that the latest shout was picked for, and the presses that it needed before.
pub data Target { position: Int, old_presses: Presses }

pub type Parade {
  pub readonly marchers: List<Marcher>,
  pub readonly position: Int,           // Which marcher is at the line.
  pub readonly rules: List<Rule>,       // Those that bind the marcher at the line, oldest first.
  pub readonly next_rules: List<Rule>,  // Those that bind the marchers behind it.
  pub readonly news: News,
  pub readonly target: Target?,
}
  claim @position >= 0 and @marchers.size == @position + soon + 1
  claim 1 <= @rules.size <= most_placards and 1 <= @next_rules.size <= most_placards
  claim has_one_doubling_at_most(@rules) and has_one_doubling_at_most(@next_rules)
  claim has_one_placard_each(@rules) and has_one_placard_each(@next_rules)
  // A rule comes only by a shout, as the newest, and goes only when its owner leaves. The opening
  // instruction stays.
  claim match @news {
    :quiet => @next_rules == @rules
    :shout(rule) => @next_rules == @rules + [rule]
    :farewell(at) => 1 <= at < @rules.size and @next_rules == @rules[..at] + @rules[at + 1..]
  }
  // Nothing undoes a shout before the marcher that it was picked for has reached the line.
  claim if @target is some(target) and target.position > @position {
    target.position <= @position + soon
      and presses_for(@next_rules, sighting(@marchers, target.position)) != target.old_presses
  }
  // Every shout is picked for a marcher that's still to come, and nobody leaves while it is.
  claim if @news is :shout(_) {
    @target is some(target)
      and target.position > @position
      and target.old_presses == presses_for(@rules, sighting(@marchers, target.position))
  }
  claim if @news is :farewell(_) and @target is some(target) { target.position <= @position }

fn sighting(marchers: [Marcher], position: Int) -> Sighting {
  require 0 <= position < marchers.size
  claim result.marcher == marchers[position]
  claim if position == 0 { result.leader is none } else { result.leader == marchers[position - 1] }

  Sighting { marcher: marchers[position], leader: marchers.get(position - 1) }
}

pub fn Parade.new(opening: Rule, marchers: List<Marcher>) -> Parade {
  require marchers.size == soon + 1
  claim result.position == 0 and result.rules == [opening] and result.news == :quiet

  Parade {
    marchers,
    position: 0,
    rules: [opening],
    next_rules: [opening],
    news: :quiet,
    target: none,
  }
}

// The marcher that's this many places behind the line.
pub fn Parade.coming(self, places: Int) -> Sighting {
  require 0 <= places <= soon
  claim result.marcher == @marchers[@position + places]
  claim if places > 0 { result.leader == @marchers[@position + places - 1] }

  sighting(@marchers, @position + places)
}

pub fn Parade.at_line(self) -> Sighting {
  claim result.marcher == @marchers[@position]
  claim if @position == 0 {
    result.leader is none
  } else {
    result.leader == @marchers[@position - 1]
  }

  @coming(0)
}

pub fn Parade.presses_due(self) -> Presses { presses_for(@rules, @at_line()) }

// The crowd says one thing at a time, and lets each shout have its effect first.
pub fn Parade.is_open_to_news(self) -> Bool {
  spec is_shout_pending = @target is some(target) and target.position > @position
  claim result == (@news == :quiet and not is_shout_pending)

  @news == :quiet and (@target?.position else 0) <= @position
}

fn Parade.has_room_for(self, rule: Rule) -> Bool {
  is_doubled = @rules.any(posted => posted.effect == :double)
  @rules.size < most_placards
    and @rules.all(posted => posted.owner != rule.owner)
    and not (is_doubled and rule.effect == :double)
}

// Whether `shout` would take this rule.
pub fn Parade.would_post(self, rule: Rule) -> Bool {
  if not @is_open_to_news() or not @has_room_for(rule) { return false }
  amended = @rules + [rule]
  for places in 1..=soon {
    if presses_for(amended, @coming(places)) != presses_for(@rules, @coming(places)) { return true }
  }

  false
}

// Whose name is on a placard makes no difference to the parade.
pub proof fn any_friend_may_post(parade: Parade, rule: Rule, friend: Int?) {
  claim parade.would_post(Rule { ..rule, friend }) == parade.would_post(rule)
}

// Posts the rule from the next marcher on, if it changes the answer for one that's coming soon.
pub fn Parade.shout(edit self, rule: Rule) -> Bool {
  claim @presses_due() == old @presses_due()
  claim @position == old @position and @marchers == old @marchers and @rules == old @rules
  spec changes_an_answer = any places in 1..=soon {
    presses_for((old @rules) + [rule], old @coming(places))
      != presses_for(old @rules, old @coming(places))
  }

  spec pile = (old @rules) + [rule]
  spec may_join =
    pile.size <= most_placards and has_one_placard_each(pile) and has_one_doubling_at_most(pile)
  claim result == (old @is_open_to_news() and may_join and changes_an_answer)
  claim result == old @would_post(rule)
  claim if not result { identical(self, old self) }
  claim if result {
    @news == :shout(rule)
      and @target is some(target)
      and @position < target.position <= @position + soon
      and target.old_presses == presses_for(@rules, sighting(@marchers, target.position))
      and target.old_presses != presses_for(@next_rules, sighting(@marchers, target.position))
  }

  if not @is_open_to_news() or not @has_room_for(rule) { return false }
  amended = @rules + [rule]
  for places in 1..=soon {
    old_presses = presses_for(@rules, @coming(places))
    if presses_for(amended, @coming(places)) != old_presses {
      @next_rules = amended
      @news = :shout(rule)
      @target = Target { position: @position + places, old_presses }
      return true
    }
  }

  false
}

// The owner of this placard leaves with it, once the marcher at the line has been judged.
pub fn Parade.send_home(edit self, placard: Int) -> Bool {
  claim @presses_due() == old @presses_due()
  claim @position == old @position and @marchers == old @marchers and @rules == old @rules
  claim result == (old @is_open_to_news() and 1 <= placard < @rules.size)
  claim @target == old @target
  claim if result { @news == :farewell(placard) } else { identical(self, old self) }

  if not @is_open_to_news() or not (1 <= placard < @rules.size) { return false }
  @next_rules = @rules[..placard] + @rules[placard + 1..]
  @news = :farewell(placard)
  true
}

// Whether this is the earlier parade one step on, with the same marchers and the rules it
// announced.
pub spec fn Parade.follows(self, earlier: Parade) -> Bool {
  @position == earlier.position + 1
    and @marchers[..@marchers.size - 1] == earlier.marchers
    and @rules == earlier.next_rules
    and @news == :quiet
    and @target == earlier.target
}

// The next marcher steps up to the line, and a newcomer joins at the back.
pub fn Parade.step(edit self, newcomer: Marcher) {
  claim @position == old @position + 1 and @marchers == old @marchers + [newcomer]
  claim @rules == old @next_rules and @news == :quiet and @target == old @target

  // A player is never made to read a shout for nothing.
  claim if @target is some(target) and target.position == @position {
    @presses_due() != target.old_presses
  }

  @marchers.push(newcomer)
  @position += 1
  @rules = @next_rules
  @news = :quiet
}
