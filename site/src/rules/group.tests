import ./answers { Tilt }
import ./plain
import ./rounding { heaviest_first, percentages }
import ./samples { PriorityCount, Respondent, Respondents, committee, committee_from, over }

test "members whose answers connect count equally, however many they gave" {
  // A has 60, 30 and 10, and B has 20, 20 and 60. C's answers don't connect.
  decided = committee([
    [over(0, 1, 2), over(1, 2, 3), over(0, 2, 6)],
    [over(0, 1, 1), over(2, 0, 3)],
    [over(1, 0, 9)],
  ])
  found = gather(decided) else panic("two members are counted")
  expect found.voices.map(voice => voice.member.name) == ["A", "B"]
  expect percentages(found.weights) == [40, 25, 35] and not found.weights.is_exact
}

test "members who agree get their exact ratios, even from different questions" {
  found = gather(committee([[over(0, 1, 2), over(1, 2, 2)], [over(0, 2, 4), over(1, 2, 2)]]))
  expect found?.weights.lowest_terms() == [4, 2, 1]
}

test "a group of one has that member's percentages, even when rounding has a tie to settle" {
  // The best fit is 4 : 1 : 2 : 1 : 8 : 8, so the third, fifth and sixth have equal remainders.
  more: List<(u8, u8, Tilt)> = [
    (0, 1, 0), (0, 3, -7), (0, 4, 0), (1, 2, 0), (1, 3, 7), (1, 4, 7),
    (1, 5, 7), (2, 3, -7), (2, 4, 7), (3, 4, 7), (3, 5, 7), (4, 5, 0),
  ]
  found = gather(committee_from(6, [Respondent { chain: none, more }])) else panic("they connect")
  expect percentages(found.weights) == percentages(found.voices[0].weights)
}

test "halves from different members don't make a whole" {
  expect gather(committee([[over(0, 1, 2)], [over(1, 2, 2)]])) is none
}

test "the group's weights are a plain model's average" (
  count: PriorityCount,
  respondents: Respondents,
) {
  set_time_limit(120s)
  decided = committee_from(count, respondents)
  counted = decided.members.filter_map(member => plain.shares(count, member.answers))
  gathered = gather(decided)
  expect (gathered?.voices.size else 0) == counted.size
  found = gathered else return
  for priority in 0..count {
    for at, own in counted {
      expect (found.voices[at].weights.share(priority) - own[priority]).abs() < 1e-9
    }

    mean = counted.sum(own => own[priority]) / F64(counted.size)
    expect (found.weights.share(priority) - mean).abs() < 1e-9
  }
}

test "one member of a hundred has a hundredth of the say, however far they tilt" {
  // On the steepest chain, the shares fall from 88.9% to 9.9% and 1.1%.
  respondents = List.filled_by(100, seat => Respondent {
    chain: [if seat == 0 { 8 } else { -8 }; 11],
    more: [],
  })

  expect gather(committee_from(12, respondents)).map(found => percentages(found.weights))
    == [88, 10, 1, 0, 0, 0, 0, 0, 0, 0, 0, 1]
}

// The model's floating point can't tell exact weights apart, so it rounds the proved ones there.
fn plain_percentages(found: Weights, fractions: [F64]) -> List<Int> {
  for at, fraction in fractions { expect (found.share(at) - fraction).abs() < 1e-9 }
  parts = if found.is_exact { found.parts } else { plain.parts_of(fractions) }
  plain.percentages(parts, found.is_exact)
}

fn expect_plain_percentages(decided: Decision) {
  count = decided.priorities.size
  found = gather(decided) else return
  counted = decided.members.filter_map(member => plain.shares(count, member.answers))
  means = List.filled_by(count, at => counted.sum(own => own[at]) / F64(counted.size))
  shown = percentages(found.weights)
  expect shown == plain_percentages(found.weights, means)
  expect heaviest_first(found.weights).map(at => shown[at]) == shown.sorted().reversed()
  for at, own in counted {
    expect percentages(found.voices[at].weights) == plain_percentages(found.voices[at].weights, own)
  }
}

test "the percentages are a plain model's, from the largest down" (
  count: PriorityCount,
  respondents: Respondents,
) {
  set_time_limit(120s)
  expect_plain_percentages(committee_from(count, respondents))
}

// Generated committees seldom tie, but small ones often do.
test "any three answers get that model's percentages, alone or beside another member's" {
  set_time_limit(120s)
  tilts: List<Tilt> = List.filled_by(17, at => Tilt(at - 8))
  others: List<List<(u8, u8, Tilt)>> = [[], [(0, 1, 3), (1, 2, -3)], [(0, 2, 2), (1, 2, 2)]]
  other = Respondent { chain: none, more: others[each(0..3)] }
  for first in tilts {
    for second in tilts {
      for third in tilts {
        own = Respondent { chain: none, more: [(0, 1, first), (0, 2, second), (1, 2, third)] }
        expect_plain_percentages(committee_from(3, [own, other]))
      }
    }
  }
}

test "the winner of a tie is listed first, though floating point makes it a little lighter" {
  // A compromise of 4 : 1 : 1, with exactly 1 : 4 : 1 and 1 : 1 : 4, averages to thirds.
  expect_plain_percentages(committee([
    [over(0, 1, 8), over(0, 2, 2), over(1, 2, 2)],
    [over(1, 0, 4), over(1, 2, 4)],
    [over(2, 0, 4), over(2, 1, 4)],
  ]))
}

test "exact weights don't tie, though their remainders are within a millionth of a point" {
  // The last two shares are 8.33333345 and 33.33333382.
  steep = Respondent { chain: [6, 6, 6, 6, 6, 6, 6, 6, -5, 3, 0], more: [] }
  decided = committee_from(11, [steep])
  expect gather(decided).map(found => percentages(found.weights))
    == [0, 0, 0, 0, 0, 0, 1, 7, 50, 8, 34]
  expect_plain_percentages(decided)
}
