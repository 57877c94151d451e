// How the players stand.
part of party

// `best` and `latest` are none for someone who hasn't had a turn.
pub data Standing { player: Int, place: Int, best: Int?, latest: Int? }

// Any score at all beats not having played.
spec fn Standing.beats(self, other: Standing) -> Bool {
  @best is some(mine) and (if other.best is some(theirs) { mine > theirs })
}

fn Party.scores_of(self, player: Int) -> List<Int> {
  claim result == @turns_of(player)

  var own = List<Int>()
  for scores in @rounds {
    if scores.get(player) is some(score) { own.push(score) }
  }

  own
}

// Players are ranked by their best turn, and equals share a place.
pub fn Party.standings(self) -> List<Standing> {
  claim is_permutation(result.map(row => row.player), range_list(0, @names.size))
  claim every row in result {
    row.best == @turns_of(row.player).max() and row.latest == @turns_of(row.player).last()
  }

  claim every row in result { row.place == 1 + result.count(other => other.beats(row)) }
  claim every at in 1..result.size { result[at - 1].place <= result[at].place }

  turns = List.filled_by(@names.size, player => @scores_of(player))
  bests = turns.map(own => own.max() else -1)
  var rows = List.filled_by(@names.size, player => Standing {
    player,
    place: 1 + bests.count(best => best > bests[player]),
    best: turns[player].max(),
    latest: turns[player].last(),
  })

  // Comparing with -1 for no turn is the same as `beats`, since no score is negative.
  prove every at, row in rows { row.player == at and bests[at] == (row.best else -1) }
  prove every row in rows { (row.best else 0) >= 0 }
  prove bests == rows.map(row => row.best else -1)
  prove every row in rows { row.place == 1 + rows.count(other => other.beats(row)) } by {
    prove row.place == 1 + bests.count(best => best > (row.best else -1))
    prove row.place == 1 + rows.count(other => (other.best else -1) > (row.best else -1))
    count_same(rows, other => other.beats(row), other => (other.best else -1) > (row.best else -1))
  }

  rows.sort_by(row => row.place)
  rows
}
