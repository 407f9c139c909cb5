import ./samples { over }

test "each pair is asked once, and the fewest possible connect them all" {
  count: Size = each(2, 3, 6, 12)
  var answers = List<Answer>()
  while next(count, answers, [], []) is some(pair) {
    expect not answers.any(answer => answer.is_about(pair))
    answers.push(pair.answer(0))
    expect islands.are_joined(count, answers) == (answers.size >= count - 1)
  }

  expect answers.size == pair_count(count)
}

test "a doubt is asked about until it's confirmed, even if its pair was once skipped" {
  var answers: List<Answer> = [over(0, 1, 5), over(1, 2, 2), over(2, 0, 3)]
  expect next(3, answers, doubts.find(3, answers), []) == Pair { left: 1, right: 2 }
  answers[1].is_confirmed = true
  second = Pair { left: 0, right: 2 }
  expect next(3, answers, doubts.find(3, answers), []) == second
  answers[0].is_confirmed = true
  expect next(3, answers, doubts.find(3, answers), [second]) == second
  answers[2].is_confirmed = true
  expect next(3, answers, doubts.find(3, answers), [second]) is none
}
