// Finds the answers that contradict the rest, by leaving each out and seeing what the others imply.
import ./answers { Answer, Count, are_compared, are_within, max_times }
import ./circles { Circle, is_answered }
import ./islands { is_connected, is_cut_off }
import ./weights

// An answer that's in no circle is still doubted if the rest miss it by this factor.
const doubtful_gap = 3.0

// `implied` is what the other answers make of this one's `times`, and `gap` is the factor between
// the two. It's never NaN, which would spoil the ranking.
pub data Doubt { answer: Answer, circle_count: Size, implied: F64, gap: F64 } where gap > 0.0

pub spec fn circles_through(answer: Answer, count: Count, answers: [Answer]) -> Int {
  circles.find(count, answers).count(circle => circle.has(answer))
}

// The worst offender is the answer in the most circles, then the one furthest from the rest, and
// then the gentlest tilt, which is the likeliest to have been a toss-up.
pub spec fn is_worse(a: Doubt, b: Doubt) -> Bool {
  if a.circle_count != b.circle_count { return a.circle_count > b.circle_count }
  a.gap > b.gap or (a.gap == b.gap and a.answer.times < b.answer.times)
}

// It's off by 3× or more, and isn't a 9× that the others would push further.
spec fn is_out_of_line(answer: Answer, count: Count, answers: [Answer]) -> Bool {
  are_within(count, answers)
    and answers.has(answer)
    and implied_by_rest(count, answers, answer) is some(implied)
    and gap_from(answer, implied) >= 3.0
    and not (answer.times == 9 and implied > 9.0)
}

pub fn find(count: Count, answers: [Answer]) -> List<Doubt> {
  require are_within(count, answers)
  claim never panics
  claim terminates

  // Every answer in a circle is doubted.
  claim every answer in answers {
    if circles_through(answer, count, answers) > 0 {
      any doubt in result { doubt.answer == answer }
    }
  }

  // Any other answer is doubted just if it's out of line with the rest.
  claim every answer in answers {
    if circles_through(answer, count, answers) == 0 {
      is_out_of_line(answer, count, answers) == any doubt in result { doubt.answer == answer }
    }
  }

  // A doubt is about an answer that was given, and says how many circles that's in.
  claim every doubt in result {
    answers.has(doubt.answer)
      and doubt.circle_count == circles_through(doubt.answer, count, answers)
  }

  // No doubt is worse than one that comes before it.
  claim every later in 0..result.size {
    every earlier in 0..later { not is_worse(result[later], result[earlier]) }
  }

  all_circles = circles.find(count, answers)
  var found = List<Doubt>()
  for at, answer in answers {
    invariant every doubt in found {
      doubt.circle_count > 0 or is_out_of_line(doubt.answer, count, answers)
    }

    invariant every done in answers[..at] {
      if is_out_of_line(done, count, answers) {
        any doubt in found { doubt.answer == done }
      }
    }

    if judge(count, answers, answer, all_circles) is some(doubt) { found.push(doubt) }
  }

  worst_first(found)
}

fn judge(count: Count, answers: [Answer], answer: Answer, all_circles: [Circle]) -> Doubt? {
  proved require are_within(count, answers) and answers.has(answer)
  proved require every circle in all_circles { is_answered(circle, answers) }
  spec through = all_circles.count(circle => circle.has(answer))
  claim if result is some(doubt) {
    doubt.answer == answer and doubt.circle_count == through
  } else {
    through == 0
  }

  claim through > 0 or (result is not none) == is_out_of_line(answer, count, answers)

  // A circle's other two answers lead round by its third corner.
  prove every circle in all_circles {
    if circle.has(answer) {
      is_detour(answer, circle.first, answers)
        or is_detour(answer, circle.second, answers)
        or is_detour(answer, circle.third, answers)
    }
  }

  implied = try implied_by_rest(count, answers, answer)
  circle_count = all_circles.count(circle => circle.has(answer))
  gap = gap_from(answer, implied)

  // Nobody is blamed for not tilting further than the seesaw goes.
  is_at_the_end = answer.times == max_times and implied > F64(max_times)
  if circle_count == 0 and (gap < doubtful_gap or is_at_the_end) { return none }
  Doubt { answer, circle_count, implied, gap }
}

fn worst_first(found: [Doubt]) -> List<Doubt> {
  claim is_permutation(result, found)
  claim every later in 0..result.size {
    every earlier in 0..later { not is_worse(result[later], result[earlier]) }
  }

  found.sorted_by(doubt => (-doubt.circle_count, -doubt.gap, doubt.answer.times))
}

// How many times the answer's heavier priority outweighs its lighter one, going by the other
// answers. It's none if no chain of them joins the two.
pub fn implied_by_rest(count: Count, answers: [Answer], answer: Answer) -> F64? {
  proved require are_within(count, answers) and answers.has(answer)
  claim if result is some(implied) { weights.is_ratio(implied) }
  claim every third in 0..count {
    if is_detour(answer, third, answers) { result is not none }
  }

  rest = answers.filter(other => not other.is_about(answer.pair()))
  island = islands.around(answer.heavier, count, rest)
  asked = try renumbered(answer, island)
  found = try weights.derive(island.size, among(island, rest, count))
  found.ratio(asked.heavier, asked.lighter)
}

// Other answers join both ends of this one to a third priority.
spec fn is_detour(answer: Answer, third: Int, answers: [Answer]) -> Bool {
  not answer.mentions(third)
    and are_compared(answer.heavier, third, answers)
    and are_compared(answer.lighter, third, answers)
}

// The answers on one island, which are sure to connect it.
fn among(island: [Int], answers: [Answer], count: Count) -> List<Answer> {
  proved require islands.is_one_piece(island, count, answers) and are_within(count, answers)
  claim are_within(island.size, result) and is_connected(island.size, result)

  found = answers.filter_map(answer => renumbered(answer, island))

  // A way to split the island would be a way to split all the priorities.
  prove every side: List<Bool> {
    if side.size == island.size and is_cut_off(side, found) {
      every at in 0..island.size { side[at] == side[0] }
    }
  } by {
    spec whole = List.filled_by(count, priority => island.find(priority) is some(at) and side[at])
    prove every at, priority in island { whole[priority] == side[at] }

    // No answer leaves the island, so none crosses this split either.
    prove is_cut_off(whole, answers)
  }

  found
}

// The same answer, with each priority known by its position on the island.
fn renumbered(answer: Answer, island: [Int]) -> Answer? {
  Answer {
    ..answer,
    heavier: try island.find(answer.heavier),
    lighter: try island.find(answer.lighter),
  }
}

// It's rounded so that gaps which are really the same compare as equal.
fn gap_from(answer: Answer, implied: F64) -> F64 {
  proved require weights.is_ratio(implied)
  claim result > 0.0

  times = F64(answer.times)
  max(times / implied, implied / times).round_to(3)
}
