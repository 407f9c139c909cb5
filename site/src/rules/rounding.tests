import ./plain
import ./samples { PriorityCount }
import ./weights { made_of }

fn exactly(parts: [Int]) -> List<Int> { percentages(made_of(parts, true)) }
fn roughly(parts: [Int]) -> List<Int> { percentages(made_of(parts, false)) }

test "rounding never puts a lighter priority ahead" (first: u8, rest: List<u8>) {
  parts = ([first] + rest).map(part => Int(part) + 1)
  shown = roughly(parts)
  for a in 0..parts.size {
    for b in 0..parts.size { expect parts[a] <= parts[b] or shown[a] >= shown[b] }
  }
}

test "a millionth of a point is a tie, unless the weights are exact" {
  // A point is ten million parts.
  (near, apart) = ([104_999_995, 895_000_005], [104_999_994, 895_000_006])
  expect roughly(near) == [11, 89]
  expect roughly(apart) == [10, 90]
  expect exactly(near) == [10, 90]
}

test "equal weights go up or down together, whichever is nearer" {
  expect exactly([4, 1, 1]) == [66, 17, 17] and exactly([1, 1, 4]) == [17, 17, 66]
  expect exactly([8, 4, 4, 1]) == [47, 24, 24, 5]
  expect exactly([7, 3, 3, 1]) == [50, 21, 21, 8]
}

test "of two ways that are as near, the earlier priority gets more" {
  expect exactly([8, 8, 7, 1]) == [33, 33, 30, 4] and exactly([8, 8, 1, 7]) == [33, 33, 5, 29]
  expect exactly([3, 1, 1, 3]) == [38, 12, 12, 38] and exactly([1, 3, 1, 3]) == [13, 37, 13, 37]
}

test "equal weights are a point apart where nothing else totals 100" {
  expect exactly(List.filled(12, 1)) == [9, 9, 9, 9, 8, 8, 8, 8, 8, 8, 8, 8]

  // 49, 17, 17, 17 would move a whole share.
  expect exactly([3, 1, 1, 1]) == [50, 17, 17, 16]

  // 33, 33, 34 would put the lightest ahead.
  expect exactly([334, 334, 332]) == [34, 33, 33]
}

test "shares within a millionth of a point are equal, unless the weights are exact" {
  // A point is ten million parts.
  near = [666_666_666, 166_666_672, 166_666_662]
  expect roughly(near) == [66, 17, 17] and exactly(near) == [67, 17, 16]
  expect roughly([666_666_667, 166_666_672, 166_666_661]) == [67, 17, 16]
}

test "a share within a millionth of a point of whole stays, unless the weights are exact" {
  below = [499_999_990, 166_666_670, 166_666_670, 166_666_670]
  expect roughly(below) == [50, 17, 17, 16] and exactly(below) == [49, 17, 17, 17]
  expect roughly([499_999_989, 166_666_670, 166_666_670, 166_666_671]) == [49, 17, 17, 17]
  lone = [10_000_010, 494_999_995, 494_999_995]
  expect roughly(lone) == [1, 50, 49] and exactly(lone) == [2, 49, 49]
  expect roughly([10_000_012, 494_999_994, 494_999_994]) == [2, 49, 49]
}

test "two ways within a millionth of a point are as near, unless the weights are exact" {
  // Giving the spare point to the last is nearer by twice the gap between the last two remainders.
  near = [334_000_000, 334_000_000, 290_999_998, 41_000_002]
  expect roughly(near) == [33, 33, 30, 4] and exactly(near) == [33, 33, 29, 5]
  expect roughly([334_000_000, 334_000_000, 290_999_997, 41_000_003]) == [33, 33, 29, 5]
}

fn expect_plain_percentages(parts: [Int]) {
  expect exactly(parts) == plain.percentages(parts, true)
  expect roughly(parts) == plain.percentages(parts, false)
}

test "any five weights from 1 to 8 get a plain model's percentages" {
  set_time_limit(120s)
  for code in 0..8.pow(5) {
    expect_plain_percentages(List.filled_by(5, at => code / 8.pow(at) % 8 + 1))
  }
}

// Each priority takes one of six weights, so that many are equal.
test "so do up to twelve weights" (count: PriorityCount, sizes: [u8; 6], picks: [u8; 12]) {
  set_time_limit(120s)
  expect_plain_percentages(picks[..count].map(pick => Int(sizes[pick % 6]) + 1))
}
