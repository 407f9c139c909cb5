import ./rounding { percentages }
import ./samples { PriorityCount, Respondents, committee, committee_from, over }

test "the widest disagreements come first" {
  // A has 60, 30 and 10, B has 20, 20 and 60, and C has 50, 25 and 25.
  decided = committee([
    [over(0, 1, 2), over(1, 2, 3), over(0, 2, 6)],
    [over(0, 1, 1), over(2, 0, 3)],
    [over(0, 1, 2), over(0, 2, 2)],
  ])
  voices = group.gather(decided)?.voices else []
  expect spreads(3, voices).map(spread => (spread.priority, spread.width()))
    == [(2, 50), (0, 40), (1, 10)]
  found = splits(3, voices)
  expect found.map(split => split.gap.round()) == [18.0, 2.0]
  expect found[0].leftmost.member == "A" and found[0].rightmost.member == "B"
}

test "a priority's spread is the most that two members differ on it" (
  count: PriorityCount,
  respondents: Respondents,
) {
  found = group.gather(committee_from(count, respondents)) else return
  for spread in spreads(count, found.voices) {
    given = found.voices.map(voice => percentages(voice.weights)[spread.priority])
    expect given.flat_map(one => given.map(other => one - other)).max() == spread.width()
  }
}

// How many times `left` outweighs `right`, for each member who has said.
fn ratios_given(left: Size, right: Size, voices: [Voice]) -> List<F64> {
  var ratios = List<F64>()
  for answer in voices.flat_map(voice => voice.member.answers) {
    if (answer.heavier, answer.lighter) == (left, right) { ratios.push(F64(answer.times)) }
    if (answer.lighter, answer.heavier) == (left, right) { ratios.push(1.0 / F64(answer.times)) }
  }

  ratios
}

test "a question's gap is the largest factor between two answers to it" (
  count: PriorityCount,
  respondents: Respondents,
) {
  found = group.gather(committee_from(count, respondents)) else return
  listed = splits(count, found.voices)
  for right in 0..count {
    for left in 0..right {
      given = ratios_given(left, right, found.voices)
      widest = given.flat_map(one => given.map(other => one / other)).max() else 1.0
      gaps = listed.filter(split => split.pair == Pair { left, right }).map(split => split.gap)
      expect gaps.size == Int(widest > 1.0) and gaps.all(gap => (gap - widest).abs() < 1e-9)
    }
  }
}
