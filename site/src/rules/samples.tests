// Helpers that the tests of the rules share.
import ./answers { Answer, Pair, Tilt, Times, max_priorities }
import ./decision { Decision }
import ./scores { Score }

pub const sample_count = 5

pub type Position = Size where it < sample_count

pub fn over(heavier: Size, lighter: Size, times: Times) -> Answer {
  Answer { heavier, lighter, times }
}

// Turns generated values into answers, with at most one for each pair.
pub fn answers_from(tilts: [(Position, Position, Tilt)]) -> List<Answer> {
  var made = List<Answer>()
  for (left, right, tilt) in tilts {
    if left == right { continue }
    pair = Pair { left, right }
    if not made.any(answer => answer.is_about(pair)) { made.push(pair.answer(tilt)) }
  }

  made
}

// A decision about three priorities, whose members are named A, B and so on.
pub fn committee(members: [List<Answer>]) -> Decision {
  var made = Decision()
  for name in ["Cost", "Speed", "Quality"] { made.add_priority(name) }
  for seat, given in members {
    made.add_member("ABCDEF"[seat..seat + 1])
    for answer in given { made.record(seat, answer) }
  }

  made
}

pub fn add_scored(edit made: Decision, name: Str, tenths: [Score?]) {
  made.add_option(name)
  for priority, score in tenths { made.set_score(made.options.size - 1, priority, score) }
}

// Ann has 60, 30 and 10, and Bo has 20, 20 and 60, so the group has 40, 25 and 35.
pub fn transport() -> Decision {
  var made = committee([
    [over(0, 1, 2), over(0, 2, 6), over(1, 2, 3)],
    [over(0, 1, 1), over(2, 0, 3), over(2, 1, 3)],
  ])
  made.rename_member(0, "Ann")
  made.rename_member(1, "Bo")
  add_scored(edit made, "Van", [90, 60, 30])
  add_scored(edit made, "Bike", [40, 70, 90])
  add_scored(edit made, "Train", [60, 100, 40])
  made
}

// The same, with names that begin alike, and a third member who goes round in a circle.
pub fn three_ms() -> Decision {
  var made = transport()
  made.rename_member(0, "Maria")
  made.rename_member(1, "Mark")
  made.add_member("Mo")
  for at in 0..3 { made.record(2, over(at, (at + 1) % 3, 2)) }
  made
}

pub type PriorityCount = Size where 2 <= it <= max_priorities

// One member's generated answers. Few would connect without `chain`, which tilts each priority
// against the next.
pub data Respondent { chain: [Tilt; 11]?, more: List<(u8, u8, Tilt)> }
pub type Respondents = List<Respondent> where it.size <= 10

pub fn committee_from(count: PriorityCount, respondents: [Respondent]) -> Decision {
  var made = Decision()
  for priority in 0..count { made.add_priority("Priority {priority}") }
  for seat, respondent in respondents {
    made.add_member("Member {seat}")
    if respondent.chain is some(tilts) {
      for right in 1..count {
        made.record(seat, Pair { left: right - 1, right }.answer(tilts[right - 1]))
      }
    }

    for (one, other, tilt) in respondent.more {
      (left, right) = (Int(one) % count, Int(other) % count)
      if left != right { made.record(seat, Pair { left, right }.answer(tilt)) }
    }
  }

  made
}

// One generated option. Coarse scores make ties likely.
pub data Candidate { tenths: [Score; 12], is_coarse: Bool, blanks: List<u8>? }
pub type Candidates = List<Candidate> where it.size <= 12

// Few priorities and gentle tilts keep the shares well above the millionth of a point at which
// floating point couldn't say what exact weights would.
pub data ScoredCommittee { count: FewPriorities, tilts: FewTilts, candidates: Candidates }
pub type FewPriorities = Size where 2 <= it <= 6
pub type GentleTilt = Int where -3 <= it <= 3
pub type FewTilts = List<[GentleTilt; 6]> where 1 <= it.size <= 3

// Each member tilts each priority against the next, and the last against the first if that's odd.
pub fn ScoredCommittee.decision(self) -> Decision {
  var made = committee_from(@count, [])
  for seat, tilts in @tilts {
    made.add_member("Member {seat}")
    for left in 0..@count {
      if left + 1 < @count or tilts[left] % 2 != 0 {
        made.record(seat, Pair { left, right: (left + 1) % @count }.answer(tilts[left]))
      }
    }
  }

  for at, candidate in @candidates {
    made.add_option("Option {at}")
    for priority in 0..@count {
      if candidate.blanks is some(blanks) and blanks.any(it => it % 24 == priority) { continue }
      tenths = candidate.tenths[priority]
      made.set_score(at, priority, if candidate.is_coarse { tenths % 3 * 50 } else { tenths })
    }
  }

  made
}
