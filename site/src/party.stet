// The friends who are taking turns, and how they stand.
import unicode

import ./rules { Rule, Subject }

// The turns go round in order, so the list of scores also says whose turn it is.
pub type Party { pub readonly names: List<Text>, pub readonly scores: List<Int> = [] }
  claim not @names.is_empty()

// `best` and `latest` are none for someone who hasn't had a turn.
pub data Standing { player: Int, place: Int, best: Int?, latest: Int? }

// Tidies what was typed. Names that differ only by case or spacing are one person.
pub fn guest_list(typed: [Text]) -> List<Text> {
  var names = List<Text>()
  for name in typed.map(text => Text(unicode.trim(text))) {
    is_listed = names.any(other => unicode.name_key(other) == unicode.name_key(name))
    if not name.is_empty() and not is_listed { names.push(name) }
  }

  names
}

// With no names, it's a party of one.
pub fn Party.new(names: List<Text>) -> Party {
  Party { names: if names.is_empty() { ["You"] } else { names } }
}

pub fn Party.player_up(self) -> Int { @scores.size % @names.size }

// Rounds count from 1.
pub fn Party.round(self) -> Int { @scores.size / @names.size + 1 }

pub fn Party.finish_turn(edit self, score: Int) {
  claim @names == old @names and @scores == old @scores + [score]

  @scores.push(score)
}

const openings: List<Subject> = [
  Subject { color: :red },
  Subject { sort: :animal },
  Subject { color: :blue },
  Subject { in_hat: true },
  Subject { color: :yellow },
  Subject { sort: :object },
  Subject { color: :green },
]

// Everyone in a round starts from the same instruction.
pub fn Party.opening(self) -> Rule {
  Rule { owner: :mayor, subject: openings[(@round() - 1) % openings.size], effect: :once }
}

fn Party.scores_of(self, player: Int) -> List<Int> {
  var own = List<Int>()
  for at, score in @scores {
    if at % @names.size == player { own.push(score) }
  }

  own
}

// Players are ranked by their best turn, and equals share a place.
pub fn Party.standings(self) -> List<Standing> {
  turns = List.filled_by(@names.size, player => @scores_of(player))
  bests = turns.map(own => own.max() else -1)
  var rows = List.filled_by(@names.size, player => Standing {
    player,
    place: 1 + bests.count(best => best > bests[player]),
    best: turns[player].max(),
    latest: turns[player].last(),
  })

  rows.sort_by(row => row.place)
  rows
}
