// The friends who are taking turns, and how they stand.
import json { Json }
import unicode

import ./rules { Rule, Subject }

// Each round has its scores in the order of the names, so they also say whose turn it is.
pub type Party {
  pub readonly names: List<Text>,
  pub readonly rounds: List<List<Int>> = [],
  pub readonly friends_shout: Bool = false,
  pub readonly catches: List<Int> = [],  // The player who made each.
}
  claim not @names.is_empty()
  claim every scores in @rounds { 1 <= scores.size <= @names.size }
  claim every scores in @rounds {
    every score in scores { score >= 0 }
  }
  claim every catcher in @catches { 0 <= catcher < @names.size }

pub Party is Json {
  version = 2

  fn upgrade(take old: PartyV1) -> Party {
    Party {
      rounds: old.scores.chunks(old.names.size).map(scores => copy scores),
      names: old.names,
      friends_shout: old.friends_shout,
      catches: old.catches,
    }
  }
}

// A party as it used to be saved, with every round's scores in one list.
type PartyV1 {
  names: List<Text>,
  scores: List<Int> = [],
  friends_shout: Bool = false,
  catches: List<Int> = [],
}
  claim not @names.is_empty()
  claim every score in @scores { score >= 0 }
  claim every catcher in @catches { 0 <= catcher < @names.size }

pub PartyV1 is Json

// `best` and `latest` are none for someone who hasn't had a turn.
pub data Standing { player: Int, place: Int, best: Int?, latest: Int? }

// Any score at all beats not having played.
spec fn Standing.beats(self, other: Standing) -> Bool {
  @best is some(mine) and (if other.best is some(theirs) { mine > theirs })
}

pub fn tidied(typed: Str) -> Text { unicode.words(typed).join(" ") }

// Tidied names that differ only by case are one person.
pub fn is_same_name(one: Str, other: Str) -> Bool {
  unicode.name_key(one) == unicode.name_key(other)
}

// Tidies what was typed, and leaves out blanks and repeats.
pub fn guest_list(typed: [Text]) -> List<Text> {
  var names = List<Text>()
  for name in typed.map(text => tidied(text)) {
    is_listed = names.any(other => is_same_name(other, name))
    if not name.is_empty() and not is_listed { names.push(name) }
  }

  names
}

// With no names, it's a party of one, which has no friends to shout.
pub fn Party.new(names: List<Text>, friends_shout: Bool = false) -> Party {
  claim result.catches.is_empty()
  claim result.rounds.is_empty() and result.player_up() == 0 and result.round() == 1
  claim every player in 0..result.names.size { result.rounds_missed(player) == 0 }
  claim names.is_empty() or result.names == names
  claim result.friends_shout == (friends_shout and names.size > 1)

  Party {
    friends_shout: friends_shout and names.size > 1,
    names: if names.is_empty() { ["You"] } else { names },
  }
}

pub fn Party.player_up(self) -> Int {
  if @rounds.last() is some(scores) and scores.size < @names.size { scores.size } else { 0 }
}

// Rounds count from 1.
pub fn Party.round(self) -> Int {
  @rounds.size + (if @player_up() == 0 { 1 } else { 0 })
}

// Who shouts during this player's turn, in order. It's nobody if that's left to the crowd.
pub fn Party.shouters(self, player: Int) -> List<Int> {
  require 0 <= player < @names.size
  claim result.size == (if @friends_shout { @names.size - 1 } else { 0 })
  claim every at, friend in result { friend == (player + 1 + at) % @names.size }
  claim every friend in result { 0 <= friend < @names.size and friend != player }

  if not @friends_shout { return [] }
  List.filled_by(@names.size - 1, at => (player + 1 + at) % @names.size)
}

// Every turn's score, in the order of play.
pub spec fn Party.scores(self) -> [Int] { @rounds.flat_map(scores => scores) }

// The scores that are this player's, oldest first.
pub spec fn Party.turns_of(self, player: Int) -> [Int] { dealt(@rounds, player) }

spec fn dealt(rounds: [List<Int>], player: Int) -> [Int] {
  claim every score in result { rounds.any(scores => scores.has(score)) }

  latest = rounds.last() else return []
  own = if 0 <= player < latest.size { [latest[player]] } else { [] }
  dealt(rounds[..rounds.size - 1], player) + own
}

// How many rounds have ended without a turn for this player.
pub spec fn Party.rounds_missed(self, player: Int) -> Int {
  @rounds[..@round() - 1].count(scores => scores.size <= player)
}

pub fn Party.catches_by(self, player: Int) -> Int { @catches.count(catcher => catcher == player) }

// `catches` has the friend who made each of the turn's.
pub fn Party.finish_turn(edit self, score: Size, catches: [Int] = []) {
  require catches.all(catcher => 0 <= catcher < @names.size)
  claim @names == old @names and @scores() == old @scores() + [score]
  claim @friends_shout == old @friends_shout and @catches == old @catches + catches

  // The score goes to the player who was up, and to nobody else.
  claim every player in 0..@names.size {
    @turns_of(player)
      == old @turns_of(player) + (if player == old @player_up() { [score] } else { [] })
  }

  // The next on the list is up, or else the first is, in a new round.
  claim if old @player_up() + 1 < @names.size {
    @player_up() == old @player_up() + 1 and @round() == old @round()
  } else {
    @player_up() == 0 and @round() == old @round() + 1
  }

  // No round ends without a turn for everyone.
  claim every player in 0..@names.size { @rounds_missed(player) == old @rounds_missed(player) }

  if @player_up() == 0 { @rounds.push([score]) } else { @rounds[@rounds.size - 1].push(score) }
  @catches.extend(catches)
}

// Why a latecomer can't have a name.
pub type Refusal = blank | taken

// The latecomer goes at the end of the list, which leaves the latest round one turn short.
pub fn Party.add_latecomer(edit self, typed: Str) {
  spec name = tidied(typed)
  spec latecomer = old @names.size
  claim fails == (name.is_empty() or (old @names).any(other => is_same_name(other, name)))
  claim if fails { identical(self, old self) } else { @names == old @names + [name] }
  claim identical(self, Party { ..old self, names: @names })

  // They're listed once, with no turn and no catch.
  claim if succeeds { @names.count(other => is_same_name(other, name)) == 1 }
  claim if succeeds { not (old @names).has(name) }
  claim if succeeds {
    @turns_of(latecomer).is_empty() and @catches_by(latecomer) == 0
  }

  // The round of the latest turn goes on, and it's the first that they play in.
  claim if succeeds and @rounds.last() is some(scores) {
    @round() == @rounds.size and @player_up() == scores.size
  }

  claim if succeeds { @rounds_missed(latecomer) == @round() - 1 }
  claim every player in 0..latecomer { @rounds_missed(player) == old @rounds_missed(player) }

  tidy = tidied(typed)
  if tidy.is_empty() { fail Refusal.blank }
  if @names.any(other => is_same_name(other, tidy)) { fail Refusal.taken }
  proof dealt_evenly(@rounds, latecomer)
  @names.push(tidy)
}

const openings: List<Subject> = [
  Subject { color: :red },
  Subject { sort: :animal },
  Subject { color: :blue },
  Subject { in_hat: true },
  Subject { color: :yellow },
  Subject { sort: :object },
  Subject { color: :green },
]

// Everyone in a round starts from the same instruction.
pub fn Party.opening(self) -> Rule {
  claim result.owner == :mayor and result.effect == :once and result.friend is none

  Rule { owner: :mayor, subject: openings[(@round() - 1) % openings.size], effect: :once }
}

pub proof fn a_round_shares_its_opening(earlier: Party, later: Party) {
  require earlier.round() == later.round()
  claim earlier.opening() == later.opening()
}

// Nobody is skipped, or gets an extra turn.
pub proof fn everyone_gets_a_turn_each_round(party: Party, player: Int) {
  require 0 <= player < party.names.size
  claim party.turns_of(player).size
    == party.round()
      - party.rounds_missed(player)
      - (if player < party.player_up() { 0 } else { 1 })

  dealt_evenly(party.rounds, player)
}

proof fn dealt_evenly(rounds: [List<Int>], player: Int) {
  require player >= 0
  claim dealt(rounds, player).size == rounds.size - rounds.count(scores => scores.size <= player)

  if not rounds.is_empty() { dealt_evenly(rounds[..rounds.size - 1], player) }
}

fn Party.scores_of(self, player: Int) -> List<Int> {
  claim result == @turns_of(player)

  var own = List<Int>()
  for scores in @rounds {
    if scores.get(player) is some(score) { own.push(score) }
  }

  own
}

// Players are ranked by their best turn, and equals share a place.
pub fn Party.standings(self) -> List<Standing> {
  claim is_permutation(result.map(row => row.player), range_list(0, @names.size))
  claim every row in result {
    row.best == @turns_of(row.player).max() and row.latest == @turns_of(row.player).last()
  }

  claim every row in result { row.place == 1 + result.count(other => other.beats(row)) }
  claim every at in 1..result.size { result[at - 1].place <= result[at].place }

  turns = List.filled_by(@names.size, player => @scores_of(player))
  bests = turns.map(own => own.max() else -1)
  var rows = List.filled_by(@names.size, player => Standing {
    player,
    place: 1 + bests.count(best => best > bests[player]),
    best: turns[player].max(),
    latest: turns[player].last(),
  })

  // Comparing with -1 for no turn is the same as `beats`, since no score is negative.
  prove every at, row in rows { row.player == at and bests[at] == (row.best else -1) }
  prove every row in rows { (row.best else 0) >= 0 }
  prove bests == rows.map(row => row.best else -1)
  prove every row in rows { row.place == 1 + rows.count(other => other.beats(row)) } by {
    prove row.place == 1 + bests.count(best => best > (row.best else -1))
    prove row.place == 1 + rows.count(other => (other.best else -1) > (row.best else -1))
    count_same(rows, other => other.beats(row), other => (other.best else -1) > (row.best else -1))
  }

  rows.sort_by(row => row.place)
  rows
}
