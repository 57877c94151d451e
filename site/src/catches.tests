import ./helpers { a, boot, press_for_red, twice_for_cats }
import ./marcher { Marcher }
import ./parade { Parade }
import ./rules { Rule, Subject }

const bo = 1
const cy = 2

const bos_cats = Rule { ..twice_for_cats, friend: bo }

const cys_doubling = Rule {
  owner: :tibbs,
  subject: Subject { sort: :animal },
  effect: :double,
  friend: cy,
}

const bos_ducks = Rule {
  owner: :zelda,
  subject: Subject { color: :red, sort: :only(:duck) },
  effect: :keep_still,
  friend: bo,
}

// Each of the shouts is in force, in a parade where every marcher is this one.
fn parade_of(marcher: Marcher, shouts: [Rule]) -> Parade {
  var parade = Parade(press_for_red, List.filled(5, marcher))
  for rule in shouts {
    expect parade.shout(rule)
    parade.step(marcher)
  }

  parade
}

fn catcher_at(parade: Parade, presses: Int) -> Int? { catcher(Mistake { parade, presses }) }

test "of two placards that each explain the mistake, the newer gets the catch, and it's nobody's if it takes both" {
  red_cat = parade_of(a(:red, :cat), [bos_cats, cys_doubling])
  expect red_cat.presses_due() == 4
  expect catcher_at(red_cat, 2) == cy and catcher_at(red_cat, 1) is none
  expect catcher_at(parade_of(a(:blue, :cat), [bos_cats, cys_doubling]), 0) == bo
}

test "a newer placard that's nobody's doesn't take a friend's catch away" {
  crowds_doubling = Rule { ..cys_doubling, friend: none }
  expect catcher_at(parade_of(a(:red, :cat), [bos_cats, crowds_doubling]), 2) == bo
}

test "a placard catches until its owner has left, unless the countdown chose it" {
  var parade = parade_of(a(:red, :duck), [bos_ducks])
  expect catcher_at(parade, 1) == bo
  expect parade.send_home(1) and catcher_at(parade, 1) == bo
  parade.step(boot)
  expect catcher_at(parade, 0) is none
  expect catcher_at(parade_of(a(:red, :duck), [Rule { ..bos_ducks, friend: none }]), 1) is none
}

test "a placard that isn't yet in force catches nobody" {
  var parade = parade_of(a(:red, :duck), [])
  expect parade.shout(bos_ducks) and catcher_at(parade, 0) is none
}
