test "players are ranked by their best turn, and not their latest or their total" {
  expect party_after([10, 15, 12, 14, 0, 12]).standings() == [
    Standing { player: 1, place: 1, best: 15, latest: 0 },
    Standing { player: 0, place: 2, best: 14, latest: 14 },
    Standing { player: 2, place: 3, best: 12, latest: 12 },
  ]
}

test "equals share a place" {
  expect party_after([3, 8, 8]).standings().map(row => (row.player, row.place))
    == [(1, 1), (2, 1), (0, 3)]
}

test "a score of nothing still beats not having played" {
  expect party_after([0]).standings().map(row => (row.place, row.best))
    == [(1, some(0)), (2, none), (2, none)]
}

test "everyone is listed once, and nobody is placed below a worse turn" (scores: List<u8>) {
  rows = party_after(scores.map(score => Int(score))).standings()
  expect rows.map(row => row.player).sorted() == [0, 1, 2]
  for at in 1..3 {
    (above, below) = (rows[at - 1], rows[at])
    expect (above.best else -1) >= (below.best else -1)
    expect below.place == (if above.best == below.best { above.place } else { at + 1 })
  }
}

test "catches add up over the turns, and don't part equals" {
  var party = Party(["Ann", "Bo", "Cy"], friends_shout: true)
  party.finish_turn(6, catches: [1, 2, 1])
  party.finish_turn(6, catches: [2])
  party.finish_turn(2, catches: [1])
  expect [0, 1, 2].map(player => party.catches_by(player)) == [0, 3, 2]
  expect party.standings().map(row => (row.player, row.place)) == [(0, 1), (1, 1), (2, 3)]
}
