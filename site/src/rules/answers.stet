// What a member says about one pair of priorities. A priority is known by its position in the list.
import json { Json }

// Twelve priorities already make 66 questions for each member.
pub const max_priorities = 12
pub const max_times = 9
pub const max_tilt = max_times - 1

// How many priorities there are. The limit is what keeps exact weights from overflowing.
pub type Count = Size where it <= max_priorities

pub type Times = Int where 1 <= it <= max_times

// How many notches a seesaw is from level. Below zero, its left end is down.
pub type Tilt = Int where -max_tilt <= it <= max_tilt

// Two priorities, as they sit on the seesaw.
pub data Pair { left: Size, right: Size } where left != right

// `heavier` matters `times` as much as `lighter`. If that's 1, their order means nothing. An
// answer is confirmed if it was given when the page asked a second time, until it's in a new
// circle.
pub data Answer { heavier: Size, lighter: Size, times: Times, is_confirmed: Bool = false }
  where heavier != lighter

pub Answer is Json

pub fn Pair.answer(self, tilt: Tilt) -> Answer {
  claim result.is_about(self) and result.tilt(self) == tilt

  if tilt <= 0 {
    Answer { heavier: @left, lighter: @right, times: 1 - tilt }
  } else {
    Answer { heavier: @right, lighter: @left, times: 1 + tilt }
  }
}

pub fn Answer.tilt(self, pair: Pair) -> Tilt {
  if @heavier == pair.left { 1 - @times } else { @times - 1 }
}

// The earlier priority always sits on the left.
pub fn Answer.pair(self) -> Pair {
  claim @is_about(result) and result.left < result.right

  Pair { left: min(@heavier, @lighter), right: max(@heavier, @lighter) }
}

pub fn Answer.unconfirmed(self) -> Answer { Answer { ..self, is_confirmed: false } }

pub fn Answer.mentions(self, priority: Int) -> Bool { @heavier == priority or @lighter == priority }

pub fn Answer.is_about(self, pair: Pair) -> Bool {
  claim result
    == ((@heavier, @lighter) == (pair.left, pair.right)
      or (@lighter, @heavier) == (pair.left, pair.right))

  @mentions(pair.left) and @mentions(pair.right)
}

pub fn answer_to(pair: Pair, answers: [Answer]) -> Answer? {
  claim (result is not none) == are_compared(pair.left, pair.right, answers)
  claim if result is some(answer) { answers.has(answer) and answer.is_about(pair) }

  answers.first_where(answer => answer.is_about(pair))
}

pub spec fn are_compared(a: Int, b: Int, answers: [Answer]) -> Bool {
  any answer in answers { answer.mentions(a) and answer.mentions(b) }
}

// Whether the answers are all about the first `count` priorities.
pub fn are_within(count: Int, answers: [Answer]) -> Bool {
  answers.all(answer => answer.heavier < count and answer.lighter < count)
}

expect Pair { left: 0, right: 1 }.answer(-2) == Answer { heavier: 0, lighter: 1, times: 3 }
expect Pair { left: 0, right: 1 }.answer(8) == Answer { heavier: 1, lighter: 0, times: 9 }
