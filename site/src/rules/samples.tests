// Helpers that the tests of the rules share.
import ./answers { Answer, Pair, Tilt, Times }
import ./decision { Decision }

pub const sample_count = 5

pub type Place = Size where it < sample_count

pub fn over(heavier: Size, lighter: Size, times: Times) -> Answer {
  Answer { heavier, lighter, times }
}

// Turns generated values into answers, with at most one for each pair.
pub fn answers_from(tilts: [(Place, Place, Tilt)]) -> List<Answer> {
  var made = List<Answer>()
  for (left, right, tilt) in tilts {
    if left == right { continue }
    pair = Pair { left, right }
    if not made.any(answer => answer.is_about(pair)) { made.push(pair.answer(tilt)) }
  }

  made
}

// A decision about three priorities, whose members are named A, B and so on.
pub fn committee(sheets: [List<Answer>]) -> Decision {
  var made = Decision()
  for name in ["Cost", "Speed", "Quality"] { made.add_priority(name) }
  for seat, sheet in sheets {
    made.add_member("ABCDEF"[seat..seat + 1])
    for answer in sheet { made.record(seat, answer) }
  }

  made
}
