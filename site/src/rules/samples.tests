// Helpers that the tests of the rules share.
import ./answers { Answer, Pair, Tilt, Times }

pub const sample_count = 5

pub type Place = Size where it < sample_count

pub fn over(heavier: Size, lighter: Size, times: Times) -> Answer {
  Answer { heavier, lighter, times }
}

// Turns generated values into answers, with at most one for each pair.
pub fn answers_from(tilts: [(Place, Place, Tilt)]) -> List<Answer> {
  var made = List<Answer>()
  for (left, right, tilt) in tilts {
    if left == right { continue }
    pair = Pair { left, right }
    if not made.any(answer => answer.is_about(pair)) { made.push(pair.answer(tilt)) }
  }

  made
}
