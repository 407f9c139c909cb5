import ./answers { Tilt }
import ./rounding { percentages }
import ./samples { Position, answers_from, over, sample_count }

fn weigh(count: Size, answers: [Answer]) -> Weights {
  derive(count, answers) else panic("these answers connect")
}

expect derive(0, []) is none
expect derive(1, []) is none
expect derive(4, [over(0, 1, 2), over(2, 3, 2)]) is none

test "consistent answers give back their ratios" {
  found = weigh(3, [over(1, 2, 3), over(0, 2, 6), over(0, 1, 2)])
  expect found.is_exact
  expect found.lowest_terms() == [6, 3, 1]
  expect percentages(found) == [60, 30, 10]
}

test "thirds still total a hundred" {
  expect percentages(weigh(3, [over(0, 1, 1), over(1, 2, 1)])) == [34, 33, 33]
}

test "the steepest chain of twelve is exact in both directions" {
  falling = weigh(12, List.filled_by(11, at => over(at, at + 1, 9)))
  rising = weigh(12, List.filled_by(11, at => over(at + 1, at, 9)))
  expect rising.lowest_terms() == List.filled_by(12, at => 9.pow(at))
  expect falling.lowest_terms() == rising.lowest_terms().reversed()
  expect percentages(falling) == [89, 10, 1, 0, 0, 0, 0, 0, 0, 0, 0, 0]
}

test "inconsistent answers give the geometric means" {
  // The cube roots of 2 × 2, 2 / 2 and 1 / 4 are 1.587, 1 and 0.630.
  found = weigh(3, [over(0, 1, 2), over(1, 2, 2), over(0, 2, 2)])
  expect not found.is_exact
  expect found.ratio(0, 1).is_near(4.0.cbrt(), 1e-9)
  expect percentages(found) == [49, 31, 20]
}

test "an even circle favors nobody" {
  expect weigh(3, [over(0, 1, 5), over(1, 2, 5), over(2, 0, 5)]).lowest_terms() == [1, 1, 1]
}

// That's true of the best fit by least squares, and of no other weights.
test "each priority's misses cancel out" (
  chain: [Tilt; 4],
  more: List<(Position, Position, Tilt)>,
) {
  links: List<(Position, Position, Tilt)> = [
    (0, 1, chain[0]),
    (1, 2, chain[1]),
    (2, 3, chain[2]),
    (3, 4, chain[3]),
  ]
  answers = answers_from(more + links)
  found = weigh(sample_count, answers)
  var misses = List.filled(sample_count, 0.0)
  for answer in answers {
    miss = (found.ratio(answer.heavier, answer.lighter) / F64(answer.times)).ln()
    misses[answer.heavier] += miss
    misses[answer.lighter] -= miss
  }

  expect misses.all(miss => miss.abs() < 1e-8)
}

// Only this file can make weights that no answers lead to.
pub fn made_of(parts: [Int], is_exact: Bool) -> Weights { Weights { parts, is_exact } }
