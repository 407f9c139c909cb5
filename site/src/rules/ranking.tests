import ./decision { Decision }
import ./group
import ./plain
import ./samples { ScoredCommittee, add_scored, committee, over, transport }

fn places(made: Decision) -> List<Text> {
  by = group.gather(made)?.weights else return []
  rank(made.options, by).map(it => {
    "{it.place} {made.options[it.option].name} {totals.write(it.total, by)}"
  })
}

expect places(transport()) == ["1 Bike 65.0", "2 Train 63.0", "3 Van 61.5"]

test "the unrounded total decides the place, and a half is rounded up" {
  var made = transport()
  for priority, score in [96, 60, 34] { made.set_score(0, priority, Score(score)) }
  made.set_score(1, 1, 71)
  expect places(made) == ["1 Van 65.3", "2 Bike 65.3", "3 Train 63.0"]
}

test "equal totals share a place, though an average has rounded the shares" {
  // The shares are 10, 7 and 7 twenty-fourths.
  var made = committee([[over(0, 1, 1), over(0, 2, 1)], [over(0, 1, 2), over(0, 2, 2)]])
  add_scored(edit made, "Low", [0, 0, 0])
  add_scored(edit made, "One", [70, 0, 0])
  add_scored(edit made, "Two", [0, 0, 100])
  expect places(made) == ["1 One 29.2", "1 Two 29.2", "3 Low 0.0"]
}

test "the least difference counts with exact weights, and not with a compromise" {
  var made = Decision()
  for number in 0..12 { made.add_priority("{number}") }
  made.add_member("Ann")
  for at in 1..12 { made.record(0, over(at - 1, at, 9)) }
  add_scored(edit made, "Worse", List.filled(12, 50))
  add_scored(edit made, "Better", List.filled_by(12, at => if at == 11 { 51 } else { 50 }))
  expect places(made) == ["1 Better 50.0", "2 Worse 50.0"]
  made.record(0, over(0, 2, 9))
  expect places(made) == ["1 Worse 50.0", "1 Better 50.0"]
}

test "totals and places match a slow model" (drawn: ScoredCommittee) {
  made = drawn.decision()
  by = group.gather(made)?.weights else return
  shares = plain.group_shares(made)
  expected = plain.ranking(made.options, shares)
  expect rank(made.options, by).map(it => (it.place, it.option, totals.tenths(it.total, by)))
    == expected
}
