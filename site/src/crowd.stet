// Everything that's left to chance: who marches, who shouts what, and who goes home.
import random { Rng }

import ./amendments { Style, details_of }
import ./cards
import ./marcher { Color, Kind, Marcher, Trait }
import ./parade { Parade, most_placards, soon }
import ./rules { Rule, Subject }
import ./spectator { Spectator }

// The opening instruction has this many marchers to itself.
const first_shout_at = 3

pub type Crowd {
  rng: Rng,
  waiting: List<Spectator>,  // Those without a placard, in the order in which they'll shout.
  next_news_at: Int = first_shout_at,
}

pub fn Crowd.new(seed: Int) -> Crowd {
  var rng = random.new(seed)
  var waiting = Spectator.all.filter(spectator => spectator != :mayor)
  rng.shuffle(edit waiting)
  Crowd { rng, waiting }
}

pub fn Crowd.line_up(edit self, opening: Rule) -> Parade {
  claim result.position == 0 and result.rules == [opening] and result.news == :quiet

  var marchers = List<Marcher>()
  for _ in 0..=soon { marchers.push(@newcomer([opening], marchers.last())) }
  Parade(opening, marchers)
}

// A narrow rule would hardly ever meet a random marcher, so many are dressed to suit a placard.
pub fn Crowd.newcomer(edit self, rules: [Rule], leader: Marcher?) -> Marcher {
  marcher = Marcher { kind: @pick(Kind.all), color: @pick(Color.all), has_hat: @rng.chance(0.25) }
  cued = rules.filter(
    rule => rule.subject.after is some(wanted) and leader is some(ahead) and ahead.has(wanted)
  )
  if not cued.is_empty() and @rng.chance(0.6) { return @dress_for(marcher, @pick(cued).subject) }
  if @rng.chance(if rules.size == 1 { 0.65 } else { 0.4 }) { return marcher }

  subject = if @rng.chance(0.4) { rules[rules.size - 1].subject } else { @pick(rules).subject }
  if subject.after is some(wanted) { @dress(marcher, wanted) } else { @dress_for(marcher, subject) }
}

fn Crowd.dress_for(edit self, marcher: Marcher, subject: Subject) -> Marcher {
  sorted = if subject.sort is some(sort) { @dress(marcher, :sort(sort)) } else { marcher }
  Marcher {
    kind: sorted.kind,
    color: subject.color else marcher.color,
    has_hat: subject.in_hat or marcher.has_hat,
  }
}

fn Crowd.dress(edit self, marcher: Marcher, wanted: Trait) -> Marcher {
  match wanted {
    :color(color) => Marcher { ..marcher, color }
    :hat => Marcher { ..marcher, has_hat: true }
    :sort(_) =>
      @pick(Kind.all.map(kind => Marcher { ..marcher, kind }).filter(it => it.has(wanted)))
  }
}

fn Crowd.pick<T: Copy>(edit self, choices: [T]) -> T {
  @rng.choice(choices) else panic("there's nothing to pick from")
}

pub fn Crowd.has_something_to_say(self, parade: Parade) -> Bool {
  parade.position >= @next_news_at and parade.is_open_to_news()
}

// The pile is allowed to grow as the parade goes on.
fn is_pile_full(parade: Parade) -> Bool {
  parade.rules.size >= min(4 + parade.position / 14, most_placards)
}

// Somebody shouts or goes home, if it's time.
pub fn Crowd.speak(edit self, edit parade: Parade) {
  claim parade.presses_due() == old parade.presses_due()
  claim parade.position == old parade.position
  claim parade.rules == old parade.rules and parade.marchers == old parade.marchers
  claim if not old parade.is_open_to_news() { identical(parade, old parade) }
  claim if not old @has_something_to_say(parade) { identical(parade, old parade) }

  // The crowd's own shouts bear no friend's name.
  claim every rule in parade.next_rules { rule.friend is none or (old parade.next_rules).has(rule) }

  if not @has_something_to_say(parade) { return }
  if is_pile_full(parade) { @go_home(edit parade) } else { @shout(edit parade) }
}

// What a friend may choose from. It's empty unless somebody would shout in this beat.
pub fn Crowd.offer_cards(edit self, parade: Parade) -> List<Rule> {
  claim every card in result { parade.would_post(card) }

  if not @has_something_to_say(parade) or is_pile_full(parade) { return [] }
  cards.deal(@ideas_in_order(parade), parade)
}

fn Crowd.go_home(edit self, edit parade: Parade) {
  // Those who have stood the longest tire first.
  placard = @rng.between(1, parade.rules.size / 2)
  if parade.send_home(placard) {
    @waiting.push(parade.rules[placard].owner)
    @next_news_at = parade.position + 2
  }
}

fn Crowd.shout(edit self, edit parade: Parade) {
  if @ideas_in_order(parade).first_where(idea => parade.would_post(idea)) is some(rule) {
    @post(edit parade, rule)
  }
}

// The spectator who's next shouts this rule.
pub fn Crowd.post(edit self, edit parade: Parade, rule: Rule) {
  proved require parade.would_post(rule)
  claim parade.news == :shout(rule) and parade.position == old parade.position
  claim parade.rules == old parade.rules and parade.marchers == old parade.marchers

  _ = parade.shout(rule)
  _ = @waiting.remove(0)
  @next_news_at = parade.position + @rng.between(4, 5)
}

// A chain of exceptions is the most fun, so that's usually tried first. Within a style, the least
// familiar subjects come first, or the placards and the marchers dressed for them would soon all be
// red.
fn Crowd.ideas_in_order(edit self, parade: Parade) -> List<Rule> {
  claim every idea in result { idea.friend is none }

  owner = @waiting.first() else panic("there are more spectators than placards")
  var styles = Style.all.list()
  @rng.shuffle(edit styles)
  if @rng.chance(0.6) { styles.sort_by(style => style == :exception_to_older) }
  if @rng.chance(0.4) { styles.sort_by(style => style != :exception_to_newest) }

  var ideas = List<Rule>()
  for style in styles {
    var batch = amendments.ideas(style, parade, owner)
    @rng.shuffle(edit batch)
    batch.sort_by(rule => familiarity(rule.subject, parade.rules))
    if style == :doubling and @rng.chance(0.7) { batch.sort_by(rule => not rule.subject.in_hat) }
    ideas.append(batch)
  }

  ideas
}

// How often the subject's details already appear on the placards.
fn familiarity(subject: Subject, rules: [Rule]) -> Int {
  details = details_of(subject)
  rules.sum(rule => details_of(rule.subject).count(detail => details.has(detail)))
}
