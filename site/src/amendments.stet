// The amendments that a spectator might think of, on seeing what's coming. Whether one would change
// anything is for the parade to say.
import ./marcher { Marcher, Sighting, Trait }
import ./parade { Parade, soon }
import ./rules { Effect, Rule, Subject }
import ./spectator { Spectator }

// A placard with more parts than this couldn't be read in a beat.
const most_details = 3

pub type Style = exception_to_newest | exception_to_older | fresh_rule | doubling

// One thing that a subject can ask, of the marcher itself or of the one ahead.
pub type Detail = own(Trait) | after(Trait)

pub spec fn Detail.is_true_of(self, seen: Sighting) -> Bool {
  match self {
    :own(wanted) => seen.marcher.answers_to(wanted)
    :after(wanted) => seen.leader is some(leader) and leader.answers_to(wanted)
  }
}

pub fn details_of(subject: Subject) -> List<Detail> {
  var details = List<Detail>()
  if subject.color is some(color) { details.push(:own(:color(color))) }
  if subject.sort is some(sort) { details.push(:own(:sort(sort))) }
  if subject.in_hat { details.push(:own(:hat)) }
  if subject.after is some(wanted) { details.push(:after(wanted)) }
  details
}

// The subject with one more detail, or none if it already settles that matter. "Animals" and
// "objects" can still be narrowed to a kind.
pub fn narrowed(subject: Subject, detail: Detail) -> Subject? {
  claim if result is some(narrower) {
    every seen: Sighting {
      narrower.covers(seen) == (subject.covers(seen) and detail.is_true_of(seen))
    }
  }

  match detail {
    :own(:color(color)) if subject.color is none => Subject { ..subject, color }
    :own(:sort(sort)) if subject.sort is none => Subject { ..subject, sort }
    :own(:sort(:only(kind)))
      if subject.sort == (if kind.is_animal { :animal } else { :object }) => Subject {
        ..subject,
        sort: :only(kind),
      }
    :own(:hat) if not subject.in_hat => Subject { ..subject, in_hat: true }
    :after(wanted) if subject.after is none => Subject { ..subject, after: wanted }
    else => none
  }
}

fn traits_of(marcher: Marcher) -> List<Trait> {
  var traits: List<Trait> = [
    :color(marcher.color),
    :sort(:only(marcher.kind)),
    :sort(if marcher.kind.is_animal { :animal } else { :object }),
  ]
  if marcher.has_hat { traits.push(:hat) }
  traits
}

fn details_seen(seen: Sighting) -> List<Detail> {
  var details = traits_of(seen.marcher).map(own => Detail.own(own))
  if seen.leader is some(leader) {
    details.push(:after(:sort(:only(leader.kind))))
    if leader.has_hat { details.push(:after(:hat)) }
  }

  details
}

// Each way to narrow the subject by one detail so that it fits a marcher that's coming soon.
fn narrowings(subject: Subject, parade: Parade) -> List<Subject> {
  var found = Set<Subject>()
  for places in 1..=soon {
    seen = parade.coming(places)
    if not subject.covers(seen) { continue }
    for detail in details_seen(seen) {
      narrower = narrowed(subject, detail) else continue
      is_posted = parade.rules.any(rule => rule.subject == narrower)
      if not is_posted and details_of(narrower).size <= most_details { found.add(narrower) }
    }
  }

  found.keys()
}

// An exception stops the pressing that its parent asks for, or brings back what its parent stopped.
fn exceptions(parent: Rule, parade: Parade, owner: Spectator) -> List<Rule> {
  if parent.effect == :double { return [] }
  effect: Effect = if parent.effect == :keep_still { :once } else { :keep_still }
  narrowings(parent.subject, parade).map(subject => Rule { owner, subject, effect })
}

fn fresh_rules(parade: Parade, owner: Spectator) -> List<Rule> {
  narrowings(Subject {}, parade)
    .flat_map(subject => [Effect.keep_still, :once, :twice].map(effect => Rule {
      owner,
      subject,
      effect,
    }))
}

// The parade would refuse a second doubling, so nobody thinks of one.
fn doublings(parade: Parade, owner: Spectator) -> List<Rule> {
  if parade.rules.any(rule => rule.effect == :double) { return [] }
  subjects = narrowings(Subject {}, parade).filter(subject => subject.after is none)
  subjects.map(subject => Rule { owner, subject, effect: :double })
}

pub fn ideas(style: Style, parade: Parade, owner: Spectator) -> List<Rule> {
  claim every idea in result { idea.friend is none }

  newest = parade.rules.size - 1
  match style {
    :exception_to_newest => exceptions(parade.rules[newest], parade, owner)
    :exception_to_older =>
      parade.rules[..newest].flat_map(parent => exceptions(parent, parade, owner))
    :fresh_rule => fresh_rules(parade, owner)
    :doubling => doublings(parade, owner)
  }
}
