import ./english { subject_fits }
import ./helpers {
  every_marcher, every_sighting, every_subject, except_after_a_duck, hats_double, press_for_red,
  twice_for_cats,
}
import ./marcher { Sighting }

fn reads_as_fitting(phrase: Str, seen: Sighting) -> Bool {
  subject_fits(phrase, marcher_name(seen.marcher), seen.leader.map(leader => marcher_name(leader)))
}

test "a placard names every part of its subject" {
  expect subject_phrase(Subject { color: :red }) == "anything red"
  expect subject_phrase(Subject { sort: :object }) == "objects"
  expect subject_phrase(Subject { after: :hat }) == "anything after a hat"
  expect subject_phrase(Subject { color: :green, in_hat: true }) == "anything green in a hat"
  expect subject_phrase(Subject { color: :blue, sort: :only(:cat), in_hat: true })
    == "blue cats in hats"
}

test "different subjects never read the same" (first: Subject, second: Subject) {
  expect (subject_phrase(first) == subject_phrase(second)) == (first == second)
}

test "every placard's words fit just the marchers that its rule does" {
  (subjects, marchers, sightings) = (every_subject(), every_marcher(), every_sighting())
  expect subjects.size == 1760 and sightings.size == 4160
  for subject in subjects {
    // From a sighting that fits, this tries each other marcher, and then each other one ahead.
    fitting = sightings.first_where(seen => subject.covers(seen)) else panic("nothing fits it")
    nearby = marchers.map(marcher => Sighting { ..fitting, marcher })
      + marchers.map(leader => Sighting { ..fitting, leader })
      + [Sighting { ..fitting, leader: none }]
    phrase = subject_phrase(subject)
    for seen in nearby {
      expect reads_as_fitting(phrase, seen) == subject.covers(seen)
    }
  }
}

test "an exception to the placard just before is shouted short" {
  expect cry(except_after_a_duck, [press_for_red]) == "Except after a duck!"
  in_a_hat = Rule {
    owner: :zelda,
    subject: Subject { ..except_after_a_duck.subject, in_hat: true },
    effect: :once,
  }

  expect cry(in_a_hat, [except_after_a_duck]) == "Unless it’s in a hat!"
  blue_cats = Rule {
    owner: :zelda,
    subject: Subject { color: :blue, sort: :only(:cat) },
    effect: :keep_still,
  }

  expect cry(blue_cats, [twice_for_cats]) == "Except the blue ones!"
}

test "any other amendment is shouted in full" {
  expect cry(except_after_a_duck, [twice_for_cats]) == "Keep still for anything red after a duck!"
  expect cry(twice_for_cats, [press_for_red]) == "Press twice for cats!"
  expect cry(hats_double, [press_for_red]) == "Hats count double!"
  expect cry(Rule { ..press_for_red, effect: :double }, [twice_for_cats])
    == "Anything red counts double!"
}
