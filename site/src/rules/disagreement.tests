import ./samples { committee, over }

test "the widest disagreements come first" {
  // A has 60, 30 and 10, B has 20, 20 and 60, and C has 50, 25 and 25.
  decided = committee([
    [over(0, 1, 2), over(1, 2, 3), over(0, 2, 6)],
    [over(0, 1, 1), over(2, 0, 3)],
    [over(0, 1, 2), over(0, 2, 2)],
  ])
  voices = group.gather(decided)?.voices else []
  expect spreads(3, voices).map(spread => (spread.priority, spread.width()))
    == [(2, 50), (0, 40), (1, 10)]
  found = splits(3, voices)
  expect found.map(split => split.gap.round()) == [18.0, 2.0]
  expect found[0].leftmost.member == "A" and found[0].rightmost.member == "B"
}
