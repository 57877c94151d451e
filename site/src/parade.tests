import ./helpers { a, boot, except_after_a_duck, hats_double, press_for_red, twice_for_cats }
import ./rules { Subject }
import ./spectator { Spectator }

fn parade_of(marchers: List<Marcher>) -> Parade { Parade(press_for_red, marchers) }

test "a shout spares the marcher at the line, and binds the next" {
  var parade = parade_of([a(:red, :cat), a(:red, :cat), boot, boot, boot])
  expect parade.shout(twice_for_cats)
  expect parade.presses_due() == 1
  parade.step(boot)
  expect parade.presses_due() == 2
}

test "a shout that would only change the marcher at the line is refused" {
  var parade = parade_of([a(:red, :cat), boot, boot, boot, boot])
  expect not parade.shout(twice_for_cats)
}

test "a shout that names a marcher but leaves its answer alone is refused" {
  var parade = parade_of([boot, a(:blue, :pig, has_hat: true), boot, boot, boot])
  expect not parade.shout(hats_double)
}

test "a shout may be for the fourth marcher, and the crowd then waits for it" {
  var parade = parade_of([boot, boot, boot, a(:blue, :duck), a(:red, :pig)])
  expect parade.shout(except_after_a_duck)
  for _ in 0..3 {
    parade.step(a(:red, :cat))
    expect not parade.shout(twice_for_cats) and not parade.send_home(1)
  }

  parade.step(boot)
  expect parade.presses_due() == 0
  expect parade.shout(twice_for_cats)
}

test "a rule binds the marcher at the line while its owner says goodbye, and then no more" {
  var parade = parade_of([boot, a(:blue, :cat), a(:blue, :cat), boot, boot])
  expect parade.shout(twice_for_cats)
  parade.step(boot)
  expect parade.send_home(1)
  expect parade.presses_due() == 2
  parade.step(boot)
  expect parade.presses_due() == 0 and parade.rules == [press_for_red]
}

test "the opening instruction can't be sent home" {
  var parade = parade_of([boot, boot, boot, boot, boot])
  expect not parade.send_home(0) and not parade.send_home(1)
}

test "a second doubling is refused until the first has gone home" {
  var parade = parade_of([boot, a(:red, :pig, has_hat: true), a(:red, :cat), a(:red, :cat), boot])
  red_doubles = Rule { owner: :zelda, subject: Subject { color: :red }, effect: :double }
  expect parade.shout(hats_double)
  parade.step(boot)
  expect not parade.shout(red_doubles) and not parade.shout(Rule { ..red_doubles, owner: :tibbs })
  expect parade.send_home(1)
  parade.step(boot)
  expect parade.shout(red_doubles)
}

test "nobody gets a second placard, not even the Mayor" {
  var parade = parade_of([boot, a(:red, :pig, has_hat: true), a(:blue, :cat), boot, boot])
  expect parade.shout(hats_double)
  parade.step(boot)
  expect not parade.shout(Rule { ..twice_for_cats, owner: :tibbs })
  expect not parade.shout(Rule { ..twice_for_cats, owner: :mayor })
  expect parade.shout(twice_for_cats)
}

test "there's room for seven placards" {
  var parade = parade_of([boot, boot, boot, boot, boot])
  for count in 2..=8 {
    rule = Rule {
      owner: Spectator.all[count],
      subject: Subject { color: :green },
      effect: if count % 2 == 0 { :once } else { :twice },
    }

    expect parade.shout(rule) == (count <= 7)
    parade.step(boot)
  }
}
