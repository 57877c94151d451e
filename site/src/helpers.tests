// Marchers and rules that several files of tests use.
import ./marcher { Color, Kind, Marcher, Sighting, Sort, Trait }
import ./party { Party }
import ./rules { Rule, Subject }
import ./turn { Turn }

pub const press_for_red = Rule { owner: :mayor, subject: Subject { color: :red }, effect: :once }
pub const hats_double = Rule { owner: :tibbs, subject: Subject { in_hat: true }, effect: :double }

pub const twice_for_cats = Rule {
  owner: :bluster,
  subject: Subject { sort: :only(:cat) },
  effect: :twice,
}

pub const except_after_a_duck = Rule {
  owner: :pomfret,
  subject: Subject { color: :red, after: :sort(:only(:duck)) },
  effect: :keep_still,
}

pub fn a(color: Color, kind: Kind, has_hat: Bool = false) -> Marcher {
  Marcher { kind, color, has_hat }
}

// No rule above fits it.
pub const boot = a(:green, :boot)

pub fn every_marcher() -> List<Marcher> {
  Kind.all.flat_map(kind => Color.all.flat_map(color => [
    a(color, kind),
    a(color, kind, has_hat: true),
  ]))
}

// Each marcher, first in the parade and then behind each of the others.
pub fn every_sighting() -> List<Sighting> {
  marchers = every_marcher()
  marchers.map(marcher => Sighting { marcher })
    + marchers.flat_map(marcher => marchers.map(leader => Sighting { marcher, leader }))
}

pub fn every_trait() -> List<Trait> {
  others: List<Trait> = [:sort(:animal), :sort(:object), :hat]
  Color.all.map(color => Trait.color(color))
    + Kind.all.map(kind => Trait.sort(:only(kind)))
    + others
}

pub fn every_subject() -> List<Subject> {
  var colors: List<Color?> = [none], sorts: List<Sort?> = [none], afters: List<Trait?> = [none]
  for wanted in every_trait() {
    if wanted is :color(color) { colors.push(color) }
    if wanted is :sort(sort) { sorts.push(sort) }
    afters.push(wanted)
  }

  var subjects = List<Subject>()
  for color in colors {
    for sort in sorts {
      for after in afters {
        for in_hat in [false, true] { subjects.push(Subject { color, sort, in_hat, after }) }
      }
    }
  }

  subjects
}

pub fn opening_of_round(rounds_played: Int) -> Rule {
  var party = Party([])
  for _ in 0..rounds_played { party.finish_turn(0) }
  party.opening()
}

pub fn play_right(edit turn: Turn) {
  turn.hear_crowd()
  for _ in 0..turn.parade.presses_due() { turn.press() }
  turn.end_beat()
}
