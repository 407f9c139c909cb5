import ./answers { Tilt }
import ./samples { Position, answers_from, over, sample_count }

test "a circle is found whichever way it turns" {
  forward = find(3, [over(0, 1, 2), over(1, 2, 3), over(2, 0, 4)])
  backward = find(3, [over(1, 0, 2), over(2, 1, 3), over(0, 2, 4)])
  expect forward == [Circle { first: 0, second: 1, third: 2 }]
  expect backward == [Circle { first: 0, second: 2, third: 1 }]
}

test "level answers can close a circle, unless all three are level" {
  expect find(3, [over(0, 1, 2), over(1, 2, 2), over(0, 2, 1)]).size == 1
  expect find(3, [over(0, 1, 2), over(2, 1, 1), over(0, 2, 1)]).size == 1
  expect find(3, [over(0, 1, 1), over(1, 2, 1), over(2, 0, 1)]).is_empty()
}

// Tries every way to put three priorities on three rungs.
fn can_be_ranked(answers: [Answer], corners: [Size]) -> Bool {
  for code in 0..27 {
    var rungs = List.filled(sample_count, 0)
    for at, corner in corners { rungs[corner] = code / 3.pow(at) % 3 }
    if answers.all(answer => agrees(answer, rungs)) { return true }
  }

  false
}

fn agrees(answer: Answer, rungs: [Int]) -> Bool {
  lead = rungs[answer.heavier] - rungs[answer.lighter]
  if answer.times == 1 { lead == 0 } else { lead > 0 }
}

test "a trio is reported, once, just if no ranking fits it" (
  tilts: [(Position, Position, Tilt); 20],
) {
  answers = answers_from(tilts)
  found = find(sample_count, answers)
  for c in 0..sample_count {
    for b in 0..c {
      for a in 0..b {
        corners: List<Size> = [a, b, c]
        among = answers.filter(it => corners.has(it.heavier) and corners.has(it.lighter))
        reports = found.count(circle => circle.corners().sorted() == corners)
        expect reports == if can_be_ranked(among, corners) { 0 } else { 1 }
      }
    }
  }
}
