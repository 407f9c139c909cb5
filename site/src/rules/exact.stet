// Weights for answers that agree perfectly. They're whole numbers, so nothing is rounded.
import ./answers { Answer, Count, are_within, max_priorities, max_times }
import ./islands { is_connected, is_cut_off }

// What the heaviest priority weighs at the top of the steepest chain.
pub const most_parts = max_times.pow(max_priorities - 1)

// Each priority has a positive weight, and every answer is exactly the ratio of its two weights.
pub spec fn fits(parts: [Int], count: Int, answers: [Answer]) -> Bool {
  parts.size == count
    and are_within(count, answers)
    and (every part in parts { part > 0 })
    and (every answer in answers {
      parts[answer.heavier] == parts[answer.lighter] * answer.times
    })
}

// Answers are perfectly consistent if any weights at all fit them.
pub spec fn is_consistent(count: Int, answers: [Answer]) -> Bool {
  any truth: List<Int> { fits(truth, count, answers) }
}

pub fn solve(count: Count, answers: [Answer]) -> List<Int>? {
  require count > 0 and are_within(count, answers)
  proved require is_connected(count, answers)
  claim (result is not none) == is_consistent(count, answers)
  claim if result is some(parts) { fits(parts, count, answers) }
  claim if result is some(parts) {
    every part in parts { part <= most_parts }
  }

  parts = spread(count, answers)
  for answer in answers {
    if parts[answer.heavier] != parts[answer.lighter] * answer.times { return none }
  }

  parts
}

// Starts at the first priority, and follows answers outward until every priority has a weight. One
// that hasn't been reached yet has zero.
fn spread(count: Count, answers: [Answer]) -> List<Int> {
  proved require count > 0 and are_within(count, answers) and is_connected(count, answers)
  claim result.size == count and (every part in result { 0 < part <= most_parts })
  claim every truth: List<Int> {
    if fits(truth, count, answers) { is_to_scale(result, truth) }
  }

  var parts = List.filled(count, 0)
  parts[0] = 1
  while answers.first_where(it => (parts[it.heavier] > 0) != (parts[it.lighter] > 0))
      is some(next) {
    // If any weights fit the answers, those found so far are a multiple of them.
    invariant every truth: List<Int> {
      if fits(truth, count, answers) { is_to_scale(parts, truth) }
    }

    // Each priority that's reached multiplies the weights by one answer at most.
    invariant every part in parts { 0 <= part <= ceiling(parts) }
    decreases count - reached_count(parts)

    parts = follow(parts, next)
  }

  // No answer leads out of what's been reached, so that's everything.
  spec reached = parts.map(part => part > 0)
  prove is_cut_off(reached, answers)
  parts
}

// Gives a weight to the end of this answer that has none. To put a lighter priority below a heavier
// one without dividing, it multiplies all the others instead.
fn follow(parts: [Int], answer: Answer) -> List<Int> {
  proved require answer.heavier < parts.size and answer.lighter < parts.size
  proved require parts[0] > 0 and (every part in parts { part >= 0 })
  proved require (parts[answer.heavier] > 0) != (parts[answer.lighter] > 0)
  proved require parts.size <= max_priorities and (every part in parts { part <= ceiling(parts) })
  claim reached_count(result) == reached_count(parts) + 1
  claim every part in result { part <= ceiling(result) }
  claim result.size == parts.size and result[0] > 0 and (every part in result { part >= 0 })
  claim every truth: List<Int> {
    if is_to_scale(parts, truth) and truth[answer.heavier] == truth[answer.lighter] * answer.times {
      is_to_scale(result, truth)
    }
  }

  if parts[answer.lighter] > 0 {
    var longer: List<Int> = parts
    longer[answer.heavier] = parts[answer.lighter] * answer.times
    return longer
  }

  var scaled = parts.map(part => part * answer.times)
  scaled[answer.lighter] = parts[answer.heavier]
  scaled
}

spec fn reached_count(parts: [Int]) -> Int { parts.count(part => part > 0) }

spec fn ceiling(parts: [Int]) -> Int {
  claim if parts.size <= max_priorities { result <= most_parts }

  max_times.power(max(reached_count(parts) - 1, 0))
}

// The weights that have been reached are in the same proportions as those in `truth`.
spec fn is_to_scale(parts: [Int], truth: [Int]) -> Bool {
  parts.size == truth.size
    and (every at in 0..parts.size {
      parts[at] == 0 or parts[at] * truth[0] == parts[0] * truth[at]
    })
}
