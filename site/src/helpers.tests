// Marchers and rules that several files of tests use.
import ./marcher { Color, Kind, Marcher }
import ./rules { Rule, Subject }
import ./turn { Turn }

pub const press_for_red = Rule { owner: :mayor, subject: Subject { color: :red }, effect: :once }
pub const hats_double = Rule { owner: :tibbs, subject: Subject { in_hat: true }, effect: :double }

pub const twice_for_cats = Rule {
  owner: :bluster,
  subject: Subject { sort: :only(:cat) },
  effect: :twice,
}

pub const except_after_a_duck = Rule {
  owner: :pomfret,
  subject: Subject { color: :red, after: :sort(:only(:duck)) },
  effect: :keep_still,
}

pub fn a(color: Color, kind: Kind, has_hat: Bool = false) -> Marcher {
  Marcher { kind, color, has_hat }
}

pub fn play_right(edit turn: Turn) {
  turn.hear_crowd()
  for _ in 0..turn.parade.presses_due() { turn.press() }
  turn.end_beat()
}
