import ./samples { committee, over }

test "members whose answers connect count equally, however many they gave" {
  // A has 60, 30 and 10, and B has 20, 20 and 60. C's answers don't connect.
  decided = committee([
    [over(0, 1, 2), over(1, 2, 3), over(0, 2, 6)],
    [over(0, 1, 1), over(2, 0, 3)],
    [over(1, 0, 9)],
  ])
  found = gather(decided) else panic("two members are counted")
  expect found.voices.map(voice => voice.member.name) == ["A", "B"]
  expect found.weights.percentages() == [40, 25, 35] and not found.weights.is_exact
}

test "members who agree get their exact ratios, even from different questions" {
  found = gather(committee([[over(0, 1, 2), over(1, 2, 2)], [over(0, 2, 4), over(1, 2, 2)]]))
  expect found?.weights.lowest_terms() == [4, 2, 1]
}

test "halves from different members don't make a whole" {
  expect gather(committee([[over(0, 1, 2)], [over(1, 2, 2)]])) is none
}
