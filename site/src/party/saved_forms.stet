// How a party is saved, and how one that an older page saved is read.
part of party

pub Party is Json {
  version = 2

  fn upgrade(take old: PartyV1) -> Party {
    Party {
      rounds: old.scores.chunks(old.names.size).map(scores => copy scores),
      names: old.names,
      friends_shout: old.friends_shout,
      catches: old.catches,
    }
  }
}

// A party as it used to be saved, with every round's scores in one list.
type PartyV1 {
  names: List<Text>,
  scores: List<Int> = [],
  friends_shout: Bool = false,
  catches: List<Int> = [],
}
  claim not @names.is_empty()
  claim every score in @scores { score >= 0 }
  claim every catcher in @catches { 0 <= catcher < @names.size }

pub PartyV1 is Json
