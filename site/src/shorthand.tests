import ./english { subject_fits }
import ./helpers {
  every_marcher, every_sighting, every_trait, opening_of_round, play_right, twice_for_cats,
}
import ./rules { Effect, Subject }
import ./turn { Turn }
import ./wording { cry, marcher_name }

fn words_fit(words: Str, seen: Sighting) -> Bool {
  subject_fits(
    "anything {words}",
    marcher_name(seen.marcher),
    seen.leader.map(it => marcher_name(it)),
  )
}

// What a player presses who knew the rules so far, and goes only by the words of this shout.
fn presses_on_hearing(shout: Str, posted: [Rule], seen: Sighting) -> Int {
  words = shout.lower_ascii().replace("!", "")
  before = presses_for(posted, seen)
  last = posted.size - 1
  was_meant = posted[last].subject.covers(seen)
  if words.strip_prefix("except ") is some(rest) {
    return if was_meant and words_fit(rest, seen) { 0 } else { before }
  }

  if words.strip_prefix("unless it’s ") is some(rest) {
    (which, number) = rest.cut_text(", then ")
    if not (was_meant and words_fit(which, seen)) { return before }
    return if number == "press once" { 1 } else { max(presses_for(posted[..last], seen), 1) }
  }

  for number, order in ["keep still for ", "press once for ", "press twice for "] {
    if words.strip_prefix(order) is some(rest) {
      return if words_fit(rest, seen) { number } else { before }
    }
  }

  doubled = words.replace(" counts ", " count ").strip_suffix(" count double")
    else panic("what is “{shout}”?")
  if words_fit(doubled, seen) { 2 * before } else { before }
}

fn expect_to_mean_its_placard(rule: Rule, posted: [Rule], sightings: [Sighting]) {
  (shout, amended) = (cry(rule, posted), posted + [rule])
  for seen in sightings {
    expect presses_on_hearing(shout, posted, seen) == presses_for(amended, seen)
  }
}

test "on a drawn turn, each shout means what its placard says" (seed: u32, round: u8) {
  var turn = Turn(opening_of_round(round), seed)
  for _ in 0..60 {
    turn.hear_crowd()
    if turn.parade.news is :shout(rule) {
      leaders = turn.parade.marchers[turn.parade.position..]
      sightings =
        every_marcher().flat_map(marcher => leaders.map(leader => Sighting { marcher, leader }))
      expect_to_mean_its_placard(rule, turn.parade.rules, sightings)
    }

    play_right(edit turn)
  }
}

test "each short shout that there can be means what its placard says, for every marcher" {
  sightings = every_sighting()
  chains: List<(Effect, Effect, Effect, Text)> = [
    (:keep_still, :once, :keep_still, "Except "),
    (:keep_still, :twice, :keep_still, "Except "),
    (:once, :keep_still, :once, "Unless "),
    (:twice, :keep_still, :once, "Unless "),
  ]
  for detail in every_trait().flat_map(wanted => [Detail.own(wanted), :after(wanted)]) {
    subject = narrowed(Subject {}, detail) else panic("anything can be narrowed")
    for (oldest, previous, effect, start) in chains {
      posted = [
        Rule { owner: :mayor, subject: Subject {}, effect: oldest },
        Rule { owner: :tibbs, subject: Subject {}, effect: previous },
      ]
      rule = Rule { owner: :zelda, subject, effect }
      expect cry(rule, posted).starts_with(start)
      expect_to_mean_its_placard(rule, posted, sightings)
    }
  }
}

test "an exception to an exception to “press twice” says that it's only once" {
  blue_cats = Rule {
    owner: :zelda,
    subject: Subject { color: :blue, sort: :only(:cat) },
    effect: :keep_still,
  }

  in_hats = Rule {
    owner: :okoro,
    subject: Subject { ..blue_cats.subject, in_hat: true },
    effect: :once,
  }

  expect cry(in_hats, [twice_for_cats, blue_cats]) == "Unless it’s in a hat, then press once!"
}
