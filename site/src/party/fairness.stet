// The terms that the claims about the order of play use, and the proof that it's fair. None of
// this runs.
part of party

// Every turn's score, in the order of play.
pub spec fn Party.scores(self) -> [Int] { @rounds.flat_map(scores => scores) }

// The scores that are this player's, oldest first.
pub spec fn Party.turns_of(self, player: Int) -> [Int] { dealt(@rounds, player) }

spec fn dealt(rounds: [List<Int>], player: Int) -> [Int] {
  claim every score in result { rounds.any(scores => scores.has(score)) }

  latest = rounds.last() else return []
  own = if 0 <= player < latest.size { [latest[player]] } else { [] }
  dealt(rounds[..rounds.size - 1], player) + own
}

// How many rounds have ended without a turn for this player.
pub spec fn Party.rounds_missed(self, player: Int) -> Int {
  @rounds[..@round() - 1].count(scores => scores.size <= player)
}

// Nobody is skipped, or gets an extra turn.
pub proof fn everyone_gets_a_turn_each_round(party: Party, player: Int) {
  require 0 <= player < party.names.size
  claim party.turns_of(player).size
    == party.round()
      - party.rounds_missed(player)
      - (if player < party.player_up() { 0 } else { 1 })

  dealt_evenly(party.rounds, player)
}

proof fn dealt_evenly(rounds: [List<Int>], player: Int) {
  require player >= 0
  claim dealt(rounds, player).size == rounds.size - rounds.count(scores => scores.size <= player)

  if not rounds.is_empty() { dealt_evenly(rounds[..rounds.size - 1], player) }
}
