import ./decision { Decision }
import ./group
import ./plain
import ./samples { ScoredCommittee, add_scored, committee, committee_from, over, transport }

fn tips_in(made: Decision) -> List<(Size, Int, List<Size>)>? {
  by = try group.gather(made)?.weights
  (try find(made.options, by)).map(tip => (tip.move.priority, Int(tip.move.percent), tip.leaders))
}

fn listed(made: Decision) -> List<Text>? {
  (try tips_in(made)).map(((priority, percent, leaders)) => {
    "{made.priorities[priority]} {percent} {leaders.map(at => made.options[at].name).join("+")}"
  })
}

expect listed(transport()) == ["Quality 32 Train", "Cost 44 Van", "Speed 30 Train"]

test "equal moves go by the order of the priorities, and all who share the lead are named" {
  // The shares are 10, 7 and 7 twenty-fourths.
  var made = committee([[over(0, 1, 1), over(0, 2, 1)], [over(0, 1, 2), over(0, 2, 2)]])
  add_scored(edit made, "A", [100, 0, 0])
  add_scored(edit made, "B", [0, 50, 50])
  add_scored(edit made, "C", [0, 50, 50])
  expect listed(made) == ["Cost 33 B+C", "Speed 44 B+C", "Quality 44 B+C"]
}

test "the heaviest weights and the highest scores don't overflow" {
  var made = committee_from(12, [])
  made.add_member("Ann")
  for at in 0..12 { made.record(0, over(at, (at + 1) % 12, 2)) }
  add_scored(edit made, "A", List.filled_by(12, at => if at == 0 { 99 } else { 100 }))
  add_scored(edit made, "B", List.filled_by(12, at => if at < 11 { 100 } else { 0 }))
  expect listed(made) == ["Priority 11 0 B", "Priority 0 91 B"]
}

test "the tipping points match a slow model" (drawn: ScoredCommittee) {
  made = drawn.decision()
  expect tips_in(made) == plain.tipping_points(made.options, plain.group_shares(made))
}
