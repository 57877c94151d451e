// The friends who are taking turns, and the order of play. The rest of this module is in party/.
import json { Json }

import ./names { is_same_name, tidied }
import ./rules { Rule, Subject }

part party/openings, party/ranking, party/saved_forms, party/fairness

// Each round has its scores in the order of the names, so they also say whose turn it is.
pub type Party {
  pub readonly names: List<Text>,
  pub readonly rounds: List<List<Int>> = [],
  pub readonly friends_shout: Bool = false,
  pub readonly catches: List<Int> = [],  // The player who made each.
}
  claim not @names.is_empty()
  claim every scores in @rounds { 1 <= scores.size <= @names.size }
  claim every scores in @rounds {
    every score in scores { score >= 0 }
  }
  claim every catcher in @catches { 0 <= catcher < @names.size }

// With no names, it's a party of one, which has no friends to shout.
pub fn Party.new(names: List<Text>, friends_shout: Bool = false) -> Party {
  claim result.catches.is_empty()
  claim result.rounds.is_empty() and result.player_up() == 0 and result.round() == 1
  claim every player in 0..result.names.size { result.rounds_missed(player) == 0 }
  claim names.is_empty() or result.names == names
  claim result.friends_shout == (friends_shout and names.size > 1)

  party = Party { names: if names.is_empty() { ["You"] } else { names } }
  Party { ..party, friends_shout: friends_shout and party.has_company() }
}

// Whether there are two or more players.
pub fn Party.has_company(self) -> Bool { @names.size >= 2 }

pub fn Party.player_up(self) -> Int {
  if @rounds.last() is some(scores) and scores.size < @names.size { scores.size } else { 0 }
}

// Rounds count from 1.
pub fn Party.round(self) -> Int {
  @rounds.size + (if @player_up() == 0 { 1 } else { 0 })
}

// Who shouts during this player's turn, in order. It's nobody if that's left to the crowd.
pub fn Party.shouters(self, player: Int) -> List<Int> {
  require 0 <= player < @names.size
  claim result.size == (if @friends_shout { @names.size - 1 } else { 0 })
  claim every at, friend in result { friend == (player + 1 + at) % @names.size }
  claim every friend in result { 0 <= friend < @names.size and friend != player }

  if not @friends_shout { return [] }
  List.filled_by(@names.size - 1, at => (player + 1 + at) % @names.size)
}

pub fn Party.catches_by(self, player: Int) -> Int { @catches.count(catcher => catcher == player) }

// `catches` has the friend who made each of the turn's.
pub fn Party.finish_turn(edit self, score: Size, catches: [Int] = []) {
  require catches.all(catcher => 0 <= catcher < @names.size)
  claim @names == old @names and @scores() == old @scores() + [score]
  claim @friends_shout == old @friends_shout and @catches == old @catches + catches

  // The score goes to the player who was up, and to nobody else.
  claim every player in 0..@names.size {
    @turns_of(player)
      == old @turns_of(player) + (if player == old @player_up() { [score] } else { [] })
  }

  // The next on the list is up, or else the first is, in a new round.
  claim if old @player_up() + 1 < @names.size {
    @player_up() == old @player_up() + 1 and @round() == old @round()
  } else {
    @player_up() == 0 and @round() == old @round() + 1
  }

  // No round ends without a turn for everyone.
  claim every player in 0..@names.size { @rounds_missed(player) == old @rounds_missed(player) }

  if @player_up() == 0 { @rounds.push([score]) } else { @rounds[@rounds.size - 1].push(score) }
  @catches.extend(catches)
}

// Why a latecomer can't have a name.
pub type Refusal = blank | taken

// The latecomer goes at the end of the list, which leaves the latest round one turn short.
pub fn Party.add_latecomer(edit self, typed: Str) {
  spec name = tidied(typed)
  spec latecomer = old @names.size
  claim fails == (name.is_empty() or (old @names).any(other => is_same_name(other, name)))
  claim if fails { identical(self, old self) } else { @names == old @names + [name] }
  claim identical(self, Party { ..old self, names: @names })

  // They're listed once, with no turn and no catch.
  claim if succeeds { @names.count(other => is_same_name(other, name)) == 1 }
  claim if succeeds { not (old @names).has(name) }
  claim if succeeds {
    @turns_of(latecomer).is_empty() and @catches_by(latecomer) == 0
  }

  // The round of the latest turn goes on, and it's the first that they play in.
  claim if succeeds and @rounds.last() is some(scores) {
    @round() == @rounds.size and @player_up() == scores.size
  }

  claim if succeeds { @rounds_missed(latecomer) == @round() - 1 }
  claim every player in 0..latecomer { @rounds_missed(player) == old @rounds_missed(player) }

  tidy = tidied(typed)
  if tidy.is_empty() { fail Refusal.blank }
  if @names.any(other => is_same_name(other, tidy)) { fail Refusal.taken }
  proof dealt_evenly(@rounds, latecomer)
  @names.push(tidy)
}
