import ./answers { Tilt }
import ./plain
import ./samples { Place, PriorityCount, answers_from, over, sample_count }

fn weigh(count: Size, answers: [Answer]) -> Weights {
  derive(count, answers) else panic("these answers connect")
}

expect derive(0, []) is none
expect derive(1, []) is none
expect derive(4, [over(0, 1, 2), over(2, 3, 2)]) is none

test "consistent answers give back their ratios" {
  found = weigh(3, [over(1, 2, 3), over(0, 2, 6), over(0, 1, 2)])
  expect found.is_exact
  expect found.lowest_terms() == [6, 3, 1]
  expect found.percentages() == [60, 30, 10]
}

test "thirds still total a hundred" {
  expect weigh(3, [over(0, 1, 1), over(1, 2, 1)]).percentages() == [34, 33, 33]
}

test "the steepest chain of twelve is exact in both directions" {
  falling = weigh(12, List.filled_by(11, at => over(at, at + 1, 9)))
  rising = weigh(12, List.filled_by(11, at => over(at + 1, at, 9)))
  expect rising.lowest_terms() == List.filled_by(12, at => 9.pow(at))
  expect falling.lowest_terms() == rising.lowest_terms().reversed()
  expect falling.percentages() == [89, 10, 1, 0, 0, 0, 0, 0, 0, 0, 0, 0]
}

test "inconsistent answers give the geometric means" {
  // The cube roots of 2 × 2, 2 / 2 and 1 / 4 are 1.587, 1 and 0.630.
  found = weigh(3, [over(0, 1, 2), over(1, 2, 2), over(0, 2, 2)])
  expect not found.is_exact
  expect found.ratio(0, 1).is_near(4.0.cbrt(), 1e-9)
  expect found.percentages() == [49, 31, 20]
}

test "an even circle favors nobody" {
  expect weigh(3, [over(0, 1, 5), over(1, 2, 5), over(2, 0, 5)]).lowest_terms() == [1, 1, 1]
}

// That's true of the best fit by least squares, and of no other weights.
test "each priority's misses cancel out" (chain: [Tilt; 4], more: List<(Place, Place, Tilt)>) {
  links: List<(Place, Place, Tilt)> = [
    (0, 1, chain[0]),
    (1, 2, chain[1]),
    (2, 3, chain[2]),
    (3, 4, chain[3]),
  ]
  answers = answers_from(more + links)
  found = weigh(sample_count, answers)
  var misses = List.filled(sample_count, 0.0)
  for answer in answers {
    miss = (found.ratio(answer.heavier, answer.lighter) / F64(answer.times)).ln()
    misses[answer.heavier] += miss
    misses[answer.lighter] -= miss
  }

  expect misses.all(miss => miss.abs() < 1e-8)
}

test "rounding never puts a lighter priority ahead" (first: u8, rest: List<u8>) {
  parts = ([first] + rest).map(part => Int(part) + 1)
  shown = Weights { parts, is_exact: false }.percentages()
  for a in 0..parts.size {
    for b in 0..parts.size { expect parts[a] <= parts[b] or shown[a] >= shown[b] }
  }
}

test "a millionth of a point is a tie, unless the weights are exact" {
  // A point is ten million parts.
  (near, apart) = ([104_999_995, 895_000_005], [104_999_994, 895_000_006])
  expect Weights { parts: near, is_exact: false }.percentages() == [11, 89]
  expect Weights { parts: apart, is_exact: false }.percentages() == [10, 90]
  expect Weights { parts: near, is_exact: true }.percentages() == [10, 90]
}

fn exactly(parts: [Int]) -> List<Int> { Weights { parts, is_exact: true }.percentages() }
fn roughly(parts: [Int]) -> List<Int> { Weights { parts, is_exact: false }.percentages() }

test "equal weights go up or down together, whichever is nearer" {
  expect exactly([4, 1, 1]) == [66, 17, 17] and exactly([1, 1, 4]) == [17, 17, 66]
  expect exactly([8, 4, 4, 1]) == [47, 24, 24, 5]
  expect exactly([7, 3, 3, 1]) == [50, 21, 21, 8]
}

test "of two ways that are as near, the earlier priority gets more" {
  expect exactly([8, 8, 7, 1]) == [33, 33, 30, 4] and exactly([8, 8, 1, 7]) == [33, 33, 5, 29]
  expect exactly([3, 1, 1, 3]) == [38, 12, 12, 38] and exactly([1, 3, 1, 3]) == [13, 37, 13, 37]
}

test "equal weights are a point apart where nothing else totals 100" {
  expect exactly(List.filled(12, 1)) == [9, 9, 9, 9, 8, 8, 8, 8, 8, 8, 8, 8]

  // 49, 17, 17, 17 would move a whole share.
  expect exactly([3, 1, 1, 1]) == [50, 17, 17, 16]

  // 33, 33, 34 would put the lightest ahead.
  expect exactly([334, 334, 332]) == [34, 33, 33]
}

test "shares within a millionth of a point are equal, unless the weights are exact" {
  // A point is ten million parts.
  near = [666_666_666, 166_666_672, 166_666_662]
  expect roughly(near) == [66, 17, 17] and exactly(near) == [67, 17, 16]
  expect roughly([666_666_667, 166_666_672, 166_666_661]) == [67, 17, 16]
}

test "a share within a millionth of a point of whole stays, unless the weights are exact" {
  below = [499_999_990, 166_666_670, 166_666_670, 166_666_670]
  expect roughly(below) == [50, 17, 17, 16] and exactly(below) == [49, 17, 17, 17]
  expect roughly([499_999_989, 166_666_670, 166_666_670, 166_666_671]) == [49, 17, 17, 17]
  lone = [10_000_010, 494_999_995, 494_999_995]
  expect roughly(lone) == [1, 50, 49] and exactly(lone) == [2, 49, 49]
  expect roughly([10_000_012, 494_999_994, 494_999_994]) == [2, 49, 49]
}

test "two ways within a millionth of a point are as near, unless the weights are exact" {
  // Giving the spare point to the last is nearer by twice the gap between the last two remainders.
  near = [334_000_000, 334_000_000, 290_999_998, 41_000_002]
  expect roughly(near) == [33, 33, 30, 4] and exactly(near) == [33, 33, 29, 5]
  expect roughly([334_000_000, 334_000_000, 290_999_997, 41_000_003]) == [33, 33, 29, 5]
}

fn expect_plain_percentages(parts: [Int]) {
  expect exactly(parts) == plain.percentages(parts, true)
  expect roughly(parts) == plain.percentages(parts, false)
}

test "any five weights from 1 to 8 get a plain model's percentages" {
  set_time_limit(120s)
  for code in 0..8.pow(5) {
    expect_plain_percentages(List.filled_by(5, at => code / 8.pow(at) % 8 + 1))
  }
}

// Each priority takes one of six weights, so that many are equal.
test "so do up to twelve weights" (count: PriorityCount, sizes: [u8; 6], picks: [u8; 12]) {
  set_time_limit(120s)
  expect_plain_percentages(picks[..count].map(pick => Int(sizes[pick % 6]) + 1))
}
