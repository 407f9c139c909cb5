import ./answers { Tilt }
import ./plain
import ./samples { Position, answers_from, over, sample_count }

test "consistent answers raise no doubts" {
  expect find(3, [over(0, 1, 2), over(1, 2, 3), over(0, 2, 6)]).is_empty()
  expect find(3, [over(0, 1, 9), over(2, 1, 9)]).is_empty()
}

test "one answer that's the wrong way round is the worst offender" {
  // The others all fit 8 : 4 : 2 : 1.
  slip = over(3, 0, 8)
  answers = [over(0, 1, 2), over(0, 2, 4), slip, over(1, 2, 2), over(1, 3, 4), over(2, 3, 2)]
  expect find(4, answers)[0] == Doubt { answer: slip, circle_count: 2, implied: 0.125, gap: 64.0 }
}

test "in a lone circle the gentlest tilt comes first, even before everything is connected" {
  found = find(6, [over(1, 3, 5), over(3, 4, 2), over(4, 1, 3), over(0, 2, 4)])
  expect found.map(doubt => doubt.answer.times) == [2, 3, 5]
  expect found.all(doubt => doubt.gap == 30.0)
}

test "an answer can be out of line without making a circle" {
  slip = over(1, 2, 9)
  answers = [over(0, 1, 2), over(0, 2, 4), over(0, 3, 8), slip, over(1, 3, 4), over(2, 3, 2)]
  expect find(4, answers) == [Doubt { answer: slip, circle_count: 0, implied: 2.0, gap: 4.5 }]
}

test "a loop of four is doubted, though it has no circle of three" {
  expect find(4, [over(0, 1, 2), over(1, 2, 2), over(2, 3, 2), over(3, 0, 2)]).size == 4
}

test "a full tilt isn't blamed for falling short" {
  found = find(3, [over(0, 1, 6), over(1, 2, 6), over(0, 2, 9)])
  expect found.map(doubt => doubt.answer.times) == [6, 6]
}

test "a gap of three is doubted, and a smaller one isn't" {
  expect find(3, [over(0, 1, 3), over(1, 2, 2), over(0, 2, 2)]).size == 3
  expect find(3, [over(0, 1, 4), over(1, 2, 2), over(0, 2, 3)]).is_empty()
}

// Whether the answer about these two puts `a` ahead (1), level (0) or behind (-1).
fn lead(a: Int, b: Int, answers: [Answer]) -> Int? {
  for answer in answers {
    if (answer.heavier, answer.lighter) == (a, b) { return Int(answer.times > 1) }
    if (answer.heavier, answer.lighter) == (b, a) { return -Int(answer.times > 1) }
  }

  none
}

fn is_circle(a: Int, b: Int, c: Int, answers: [Answer]) -> Bool {
  leads = [(a, b), (b, c), (c, a)].filter_map(((from, to)) => lead(from, to, answers))
  leads.size == 3 and leads.has(1) != leads.has(-1)
}

test "the doubts are those of a plain model" (tilts: List<(Position, Position, Tilt)>) {
  answers = answers_from(tilts)
  found = find(sample_count, answers)
  for answer in answers {
    listed = found.filter(doubt => doubt.answer == answer)
    rest = answers.filter(other => other != answer)
    implied = plain.weights_from(answer.lighter, sample_count, rest)[answer.heavier] else {
      expect listed.is_empty()
      continue
    }

    circle_count = List
      .filled_by(sample_count, third => third)
      .count(third => is_circle(answer.heavier, answer.lighter, third, answers))

    // A 9× that the others would push further is the one exception.
    times = F64(answer.times)
    is_far_out = times / implied >= 2.9995 or (implied / times >= 2.9995 and answer.times != 9)
    expect listed.size == Int(circle_count > 0 or is_far_out)
    for doubt in listed {
      expect doubt.circle_count == circle_count
      expect (doubt.implied / implied - 1.0).abs() < 1e-8
      expect (doubt.gap - max(times / implied, implied / times)).abs() < 0.001
    }
  }
}

type Rung = Int where 0 <= it <= 6

test "nobody who answers from fixed weights is doubted" (
  rungs: [Rung; 5],
  pairs: List<(Position, Position)>,
) {
  // Each rung doubles a weight, and the seesaw can show up to three rungs.
  tilts: List<(Position, Position, Tilt)> = pairs
    .filter(((low, high)) => 0 <= rungs[high] - rungs[low] <= 3)
    .map(((low, high)) => (low, high, Tilt(2.pow(rungs[high] - rungs[low]) - 1)))
  expect find(sample_count, answers_from(tilts)).is_empty()
}

test "the steepest loop of twelve is doubted all the way round" {
  found = find(12, List.filled_by(12, at => over(at, (at + 1) % 12, 9)))
  expect found.size == 12
  expect found.all(doubt => doubt.gap.round() == F64(9.pow(12)))
}
