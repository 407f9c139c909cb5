import ./decision { Decision }
import ./group
import ./plain
import ./samples { ScoredCommittee, transport }

fn weights_of(made: Decision) -> Weights {
  group.gather(made)?.weights else panic("every member's answers connect")
}

fn with_row(option: Size, row: [Score?]) -> Decision {
  var made = transport()
  for priority, score in row { made.set_score(option, priority, score) }
  made
}

fn verdict_of(made: Decision) -> Verdict { decide(made.options, weights_of(made)) }

fn lead_in(made: Decision) -> Text? { lead(rank(made.options, weights_of(made)), weights_of(made)) }

test "there's no winner while an option with a blank could equal first place" {
  expect verdict_of(with_row(2, [25, 80, none])) == :ahead_so_far([1], [2])
  expect verdict_of(with_row(2, [24, 80, none])) == :winner(1)
}

test "nor is there a tie" {
  var made = with_row(0, [40, 70, 90])
  expect verdict_of(made) == :tie([0, 1])
  made.set_score(2, 2, none)
  expect verdict_of(made) == :ahead_so_far([0, 1], [2])
}

test "a lead is only called less than 0.1 if it is, however it would round" {
  expect lead_in(transport()) == "2.0"
  expect lead_in(with_row(0, [96, 60, 33])) == "less than 0.1"
  expect lead_in(with_row(0, [39, 70, 91])) == "less than 0.1"
  expect lead_in(with_row(0, [40, 71, 89])) == "0.1"
}

test "the verdict matches a slow model" (drawn: ScoredCommittee) {
  made = drawn.decision()
  shares = plain.group_shares(made)
  leaders = plain.ranking(made.options, shares).filter(row => row.0 == 1).map(row => row.1)

  // A rival is an option with a blank that would come first if it had tens there.
  var rivals = List<Size>()
  for at, option in made.options {
    var hoped = copy made.options
    hoped[at].scores = option.scores.map(score => some(score else 100))
    is_first = plain.ranking(hoped, shares).any(row => row.0 == 1 and row.1 == at)
    if is_first and hoped[at] != option { rivals.push(at) }
  }

  expect verdict_of(made) == match leaders {
    [] => Verdict.nothing_ranked
    _ if not rivals.is_empty() => :ahead_so_far(leaders, rivals)
    [only] => :winner(only)
    else => :tie(leaders)
  }
}
