import ./names { guest_list }

fn party_after(scores: [Int]) -> Party {
  var party = Party(["Ada", "Bo", "Cy"])
  for score in scores { party.finish_turn(score) }
  party
}

test "turns go round in order, and a round's players share an opening" {
  states = List.filled_by(5, turns => party_after(List.filled(turns, 9)))
  expect states.map(party => party.player_up()) == [0, 1, 2, 0, 1]
  expect states.map(party => party.round()) == [1, 1, 1, 2, 2]
  expect states[0].opening() == states[2].opening() and states[2].opening() != states[3].opening()
}

test "nobody at all is a party of one" { expect Party([]).names == ["You"] }

test "the friends shout in the order listed, from the one after the player, and only if that's on" {
  party = Party(["Ann", "Bo", "Cy"], friends_shout: true)
  expect party.shouters(0) == [1, 2] and party.shouters(1) == [2, 0] and party.shouters(2) == [0, 1]
  expect Party(["Ann", "Bo"]).shouters(0).is_empty()
  expect not Party(["Ann"], friends_shout: true).friends_shout
}

test "a latecomer plays last in the round of the latest turn, and nobody's earlier scores move" {
  var party = party_after([10, 15, 12, 14, 0, 3])
  expect party.round() == 3
  party.add_latecomer("Di")
  party.add_latecomer("Ed")
  expect party.round() == 2 and party.player_up() == 3
  expect party.opening() == party_after([0, 0, 0]).opening()
  party.finish_turn(13)
  expect party.standings() == [
    Standing { player: 1, place: 1, best: 15, latest: 0 },
    Standing { player: 0, place: 2, best: 14, latest: 14 },
    Standing { player: 3, place: 3, best: 13, latest: 13 },
    Standing { player: 2, place: 4, best: 12, latest: 3 },
    Standing { player: 4, place: 5, best: none, latest: none },
  ]

  party.finish_turn(1)
  expect party.round() == 3 and party.player_up() == 0
}

test "a latecomer's name is tidied, and refused if it's blank or in the party already" {
  var party = party_after([5])
  party.add_latecomer(" Zoë \u{a0}Ann\t")
  expect party.names == ["Ada", "Bo", "Cy", "Zoë Ann"]
  for typed in ["", "   ", "\u{a0}"] { expect party.add_latecomer(typed) fails Refusal.blank }
  for typed in [" bO ", "ZOË   ANN", "Zoe\u{308} Ann"] {
    expect party.add_latecomer(typed) fails Refusal.taken
  }

  expect party.names == ["Ada", "Bo", "Cy", "Zoë Ann"]
}

test "a latecomer gets just the name that the first screen would have given them" (typed: Text) {
  var party = party_after([5])
  listed = guest_list(party.names + [typed])
  party.add_latecomer(typed) catch _ {}
  expect party.names == listed
}
