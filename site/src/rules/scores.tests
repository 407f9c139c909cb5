expect [write(none), write(0), write(5), write(96), write(100)] == ["", "0", "0.5", "9.6", "10"]

test "every score reads back as it's written" {
  score: Score = each(0..=100)
  expect read(write(score)) == score
}

test "a score can be typed in the usual ways" {
  expect read(each("", " \u{a0}")) is none
  expect read(each("7", " 7 ", "7.", "7.0", "07")) == 70
  expect read(each(".5", "0.5", "0,5")) == 5
}

test "a number outside 0 to 10 is refused" {
  expect read(each("11", "10.1", "-1", "-0.1", "9".repeat(30))) fails BadScore.out_of_range
}

test "a second decimal is refused" {
  expect read(each("7.25", "7.50", "1,000")) fails BadScore.too_precise
}

test "anything else is refused" {
  expect read(each("good", ".", "-", "+5", "1e1", "1.2.3", "1 0", "5%")) fails BadScore.not_a_number
}
