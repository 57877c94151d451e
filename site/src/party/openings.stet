// The instruction that each round opens with.
part of party

const openings: List<Subject> = [
  Subject { color: :red },
  Subject { sort: :animal },
  Subject { color: :blue },
  Subject { in_hat: true },
  Subject { color: :yellow },
  Subject { sort: :object },
  Subject { color: :green },
]

// Everyone in a round starts from the same instruction.
pub fn Party.opening(self) -> Rule {
  claim result.owner == :mayor and result.effect == :once and result.friend is none

  Rule { owner: :mayor, subject: openings[(@round() - 1) % openings.size], effect: :once }
}

pub proof fn a_round_shares_its_opening(earlier: Party, later: Party) {
  require earlier.round() == later.round()
  claim earlier.opening() == later.opening()
}
