import ./samples { over }

test "consistent answers raise no doubts" {
  expect find(3, [over(0, 1, 2), over(1, 2, 3), over(0, 2, 6)]).is_empty()
  expect find(3, [over(0, 1, 9), over(2, 1, 9)]).is_empty()
}

test "one answer that's the wrong way round is the worst offender" {
  // The others all fit 8 : 4 : 2 : 1.
  slip = over(3, 0, 8)
  answers = [over(0, 1, 2), over(0, 2, 4), slip, over(1, 2, 2), over(1, 3, 4), over(2, 3, 2)]
  expect find(4, answers)[0] == Doubt { answer: slip, circle_count: 2, implied: 0.125, gap: 64.0 }
}

test "in a lone circle the gentlest tilt comes first, even before everything is connected" {
  found = find(6, [over(1, 3, 5), over(3, 4, 2), over(4, 1, 3), over(0, 2, 4)])
  expect found.map(doubt => doubt.answer.times) == [2, 3, 5]
  expect found.all(doubt => doubt.gap == 30.0)
}

test "an answer can be out of line without making a circle" {
  slip = over(1, 2, 9)
  answers = [over(0, 1, 2), over(0, 2, 4), over(0, 3, 8), slip, over(1, 3, 4), over(2, 3, 2)]
  expect find(4, answers) == [Doubt { answer: slip, circle_count: 0, implied: 2.0, gap: 4.5 }]
}

test "a loop of four is doubted, though it has no circle of three" {
  expect find(4, [over(0, 1, 2), over(1, 2, 2), over(2, 3, 2), over(3, 0, 2)]).size == 4
}

test "a full tilt isn't blamed for falling short" {
  found = find(3, [over(0, 1, 6), over(1, 2, 6), over(0, 2, 9)])
  expect found.map(doubt => doubt.answer.times) == [6, 6]
}

test "a gap of three is doubted, and a smaller one isn't" {
  expect find(3, [over(0, 1, 3), over(1, 2, 2), over(0, 2, 2)]).size == 3
  expect find(3, [over(0, 1, 4), over(1, 2, 2), over(0, 2, 3)]).is_empty()
}
