test "a party that was saved with its scores in one list is the same as if they'd just been played" (
  played: List<u8>,
) {
  scores = played.map(score => Int(score))
  old_party = PartyV1 { names: ["Ada", "Bo", "Cy"], scores }
  expect Party.upgrade(old_party) == party_after(scores)
}
