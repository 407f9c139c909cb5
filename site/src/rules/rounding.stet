// Rounds weights to whole percentages. The usual way, by largest remainder, comes first in this
// file. The rest finds a fair way, for when the usual one would show equal weights differently.
//
// Shares and distances are whole numbers in which one point is the sum of the weights' parts.
import ./equality { are_equal, is_more }
import ./weights { Weights }

type Points = Decimal(0)

// Whole percentages, which are the same for equal weights wherever they can be and total 100.
pub fn percentages(by: Weights) -> List<Int> {
  claim never panics
  claim terminates
  claim result.size == by.parts.size and result.sum() == 100
  claim every percent in result { 0 <= percent <= 100 }

  // Each is less than one point from its true share.
  claim every at in 0..by.parts.size {
    (result[at] - 1) * by.parts.sum() < 100 * by.parts[at] < (result[at] + 1) * by.parts.sum()
  }

  // Equal weights show the same, unless no fair way of rounding totals 100.
  spec can_be_fair = any shown: List<Int> { is_fair(shown, by) }
  claim if can_be_fair { shows_equals_alike(result, by) }

  // The largest remainder stands, unless it parts equal weights that needn't be.
  claim if can_be_fair and not shows_equals_alike(by_largest_remainder(by), by) {
    is_best(result, by)
  } else {
    result == by_largest_remainder(by)
  }

  usual = by_largest_remainder(by)
  if not splits_equals(usual, by) { return usual }
  nearest(by) else usual
}

pub fn heaviest_first(by: Weights) -> List<Size> {
  claim never panics
  claim terminates

  // Each priority is listed once, so what's shown in this order still totals 100.
  claim result.size == by.parts.size and (every at in 0..by.parts.size { result.has(at) })
  claim every at in result { at < by.parts.size }
  claim is_permutation(result, range_list(0, by.parts.size))

  // The percentages come first, since the winner of a tie may be a hair lighter than the loser.
  claim every at in 1..result.size {
    (above, below) = (percentages(by)[result[at - 1]], percentages(by)[result[at]])
    above > below or (above == below and by.parts[result[at - 1]] >= by.parts[result[at]])
  }

  shown = percentages(by)
  all: List<Size> = List.filled_by(by.parts.size, at => at)
  all.sorted_by(at => (-shown[at], -by.parts[at]))
}

fn by_largest_remainder(by: Weights) -> List<Int> {
  claim never panics
  claim terminates
  claim result.sum() == 100 and is_rounded_to(result, by)

  // A tie goes to the earlier priority.
  claim every later in 0..by.parts.size {
    every earlier in 0..later { not is_lost_tie(earlier, later, result, by) }
  }

  shares = Points.units(100).split_by_weights(by.parts) else panic("every part is positive")
  var shown = shares.map(share => share.units)
  while lost_tie(shown, by) is some((earlier, later)) {
    invariant shown.sum() == 100 and is_rounded_to(shown, by)
    decreases lateness(shown).sum()

    spec before = lateness(shown)
    shown[earlier] += 1
    shown[later] -= 1
    prove lateness(shown) == before
      .with_item_at(earlier, before[earlier] + earlier)
      .with_item_at(later, before[later] - later)
  }

  shown
}

// Each point counts for its priority's position, so moving one earlier brings the total down.
spec fn lateness(shown: [Int]) -> List<Int> { range_list(0, shown.size).map(at => at * shown[at]) }

// Two priorities that tie, of which only the later has been rounded up.
fn lost_tie(shown: [Int], by: Weights) -> (Size, Size)? {
  proved require is_rounded_to(shown, by)
  claim if result is some((earlier, later)) {
    earlier < later < shown.size and is_lost_tie(earlier, later, shown, by)
  } else {
    every later in 0..shown.size {
      every earlier in 0..later { not is_lost_tie(earlier, later, shown, by) }
    }
  }

  (point, slack) = (by.parts.sum(), by.slack())
  for later in 0..shown.size {
    for earlier in 0..later {
      (first, second) = (100 * by.parts[earlier], 100 * by.parts[later])
      is_later_ahead = shown[earlier] * point < first and shown[later] * point > second
      if is_later_ahead and (first % point - second % point).abs() <= slack {
        return (earlier, later)
      }
    }
  }

  none
}

spec fn is_rounded_to(shown: [Int], by: Weights) -> Bool {
  shown.size == by.parts.size and every at, percent in shown {
    0 <= percent <= 100
      and (percent - 1) * by.parts.sum() < 100 * by.parts[at] < (percent + 1) * by.parts.sum()
  }
}

// Both shares have the same fraction of a point over, yet the earlier went down and the later up.
spec fn is_lost_tie(earlier: Int, later: Int, shown: [Int], by: Weights) -> Bool {
  total = by.parts.sum()
  are_equal(100 * by.parts[earlier] % total, 100 * by.parts[later] % total, by)
    and shown[earlier] * total < 100 * by.parts[earlier]
    and shown[later] * total > 100 * by.parts[later]
}

spec fn shows_equals_alike(shown: [Int], by: Weights) -> Bool {
  shown.size == by.parts.size and every a in 0..shown.size {
    every b in 0..shown.size {
      if are_equal(100 * by.parts[a], 100 * by.parts[b], by) { shown[a] == shown[b] }
    }
  }
}

// The share is rounded up or down, unless it's already whole. Then the whole number on its other
// side would be as good as a point away.
spec fn is_rounding_of(part: Int, percent: Int, by: Weights) -> Bool {
  point = by.parts.sum()
  0 <= percent <= 100
    and is_more(100 * part, (percent - 1) * point, by)
    and is_more((percent + 1) * point, 100 * part, by)
}

// Each share is rounded, and only a heavier priority shows more than another. `shown` may stop
// short of the last priority.
spec fn starts_fairly(shown: [Int], by: Weights) -> Bool {
  shown.size <= by.parts.size
    and (every at, percent in shown { is_rounding_of(by.parts[at], percent, by) })
    and (every a in 0..shown.size {
      every b in 0..shown.size {
        if shown[a] > shown[b] { is_more(100 * by.parts[a], 100 * by.parts[b], by) }
      }
    })
}

spec fn is_fair(shown: [Int], by: Weights) -> Bool {
  shown.size == by.parts.size and shown.sum() == 100 and starts_fairly(shown, by)
}

spec fn differences(shown: [Int], by: Weights) -> Int {
  range_list(0, min(shown.size, by.parts.size))
    .sum(at => (shown[at] * by.parts.sum() - 100 * by.parts[at]).abs())
}

spec fn is_nearest(shown: [Int], by: Weights) -> Bool {
  is_fair(shown, by) and every other: List<Int> {
    if is_fair(other, by) {
      not is_more(differences(shown, by), differences(other, by), by)
    }
  }
}

// Of the nearest, it gives more to the earliest priority on which they differ, as lists compare.
spec fn is_best(shown: List<Int>, by: Weights) -> Bool {
  is_nearest(shown, by) and every other: List<Int> {
    if is_nearest(other, by) { not other > shown }
  }
}

// What a reader of the minutes could check, without knowing how the rounding is found.
pub proof fn best_is_as_promised(shown: List<Int>, by: Weights) {
  require is_best(shown, by)

  // A share that's already whole stays as it is.
  claim every at, part in by.parts {
    every whole in 0..=100 {
      if are_equal(100 * part, whole * by.parts.sum(), by) { shown[at] == whole }
    }
  }

  // A lighter priority never shows more than a heavier one.
  claim every a in 0..shown.size {
    every b in 0..shown.size { by.parts[a] > by.parts[b] or shown[a] <= shown[b] }
  }

  // Nothing that's as near gives more to the first priority on which they differ.
  claim every other: List<Int> {
    every at in 0..shown.size {
      if is_nearest(other, by) and other[..at] == shown[..at] { other[at] <= shown[at] }
    }
  }
}

fn splits_equals(shown: [Int], by: Weights) -> Bool {
  require shown.size == by.parts.size
  claim result == not shows_equals_alike(shown, by)

  slack = by.slack()
  for later in 0..shown.size {
    for earlier in 0..later {
      apart = 100 * (by.parts[earlier] - by.parts[later]).abs()
      if shown[earlier] != shown[later] and apart <= slack { return true }
    }
  }

  false
}

// The fair rounding that's nearest the shares, or none if no fair one totals 100, as with thirds.
fn nearest(by: Weights) -> List<Int>? {
  claim never panics
  claim terminates
  claim if result is some(shown) {
    is_best(shown, by)
  } else {
    every shown: List<Int> { not is_fair(shown, by) }
  }

  fair = roundings(by).filter(shown => total(shown, by) == 100)
  prove every shown: List<Int> { fair.has(shown) == is_fair(shown, by) }
  near = nearest_among(fair, by)
  prove every shown: List<Int> { near.has(shown) == is_nearest(shown, by) }

  // Lists compare by the first item in which they differ.
  near.max()
}

// It can't overflow, since each percentage is 100 at most.
fn total(shown: [Int], by: Weights) -> Int {
  proved require starts_fairly(shown, by)
  claim never panics
  claim result == shown.sum()

  shown.sum()
}

fn nearest_among(fair: [List<Int>], by: Weights) -> List<List<Int>> {
  proved require every shown in fair { is_fair(shown, by) }
  claim never panics
  claim result.is_empty() == fair.is_empty()
  claim every shown: List<Int> {
    result.has(shown)
      == (fair.has(shown) and every other in fair {
        not is_more(differences(shown, by), differences(other, by), by)
      })
  }

  distances = fair.map(shown => distance(shown, by))
  least = distances.min() else return []
  prove every shown in fair { differences(shown, by) >= least }
  limit = least + by.slack()
  var near = List<List<Int>>()
  for at, shown in fair {
    invariant near == fair[..at].filter(it => differences(it, by) <= limit)

    if distances[at] <= limit { near.push(shown) }
  }

  near
}

// Every fair rounding, whatever its total. It's built up a priority at a time.
fn roundings(by: Weights) -> List<List<Int>> {
  claim never panics
  claim every shown in result { shown.size == by.parts.size and starts_fairly(shown, by) }
  claim every shown: List<Int> {
    if is_fair(shown, by) { result.has(shown) }
  }

  // Parts are compared in place of shares, which are a hundred times larger and slow in a browser.
  margin = by.slack() / 100
  var found: List<List<Int>> = [[]]
  for at in 0..by.parts.size {
    invariant every start in found { start.size == at and starts_fairly(start, by) }
    invariant every shown: List<Int> {
      if is_fair(shown, by) { found.has(shown[..at]) }
    }

    percents = choices(at, by)
    var longer = List<List<Int>>()
    for done, start in found {
      invariant every shown: List<Int> {
        if is_fair(shown, by) and found[..done].has(shown[..at]) { longer.has(shown[..at + 1]) }
      }

      for tried, percent in percents {
        invariant every shown: List<Int> {
          if is_fair(shown, by)
              and (found[..done].has(shown[..at])
                or (start == shown[..at] and percents[..tried].has(shown[at]))) {
            longer.has(shown[..at + 1])
          }
        }

        if can_follow(start, percent, by, margin) { longer.push(start + [percent]) }
      }
    }

    found = longer
  }

  found
}

// The whole percentages on either side of a share, or just the one that it already is.
fn choices(priority: Size, by: Weights) -> List<Int> {
  proved require priority < by.parts.size
  claim every percent: Int {
    result.has(percent) == is_rounding_of(by.parts[priority], percent, by)
  }

  (share, point) = (100 * by.parts[priority], by.parts.sum())
  (down, over) = (share / point, share % point)
  if over <= by.slack() { return [down] }
  if point - over <= by.slack() { return [down + 1] }
  [down, down + 1]
}

// Whether the next priority can show this, given that only a heavier one may show more.
fn can_follow(start: [Int], percent: Int, by: Weights, margin: Int) -> Bool {
  proved require start.size < by.parts.size
  proved require every a in by.parts {
    every b in by.parts { is_more(100 * a, 100 * b, by) == (a - b > margin) }
  }

  proved require starts_fairly(start, by) and is_rounding_of(by.parts[start.size], percent, by)
  claim never panics
  claim result == starts_fairly(start + [percent], by)

  for at, other in start {
    lead = by.parts[start.size] - by.parts[at]
    if (percent > other and lead <= margin) or (percent < other and -lead <= margin) {
      return false
    }
  }

  true
}

// The sum of the differences from the shares.
fn distance(shown: [Int], by: Weights) -> Int {
  proved require is_fair(shown, by)
  claim never panics
  claim result == differences(shown, by) and 0 <= result <= 200 * by.parts.sum()

  point = by.parts.sum()
  var sum = 0
  for at, percent in shown {
    invariant sum
      == range_list(0, at).sum(it => (shown[it] * by.parts.sum() - 100 * by.parts[it]).abs())
    invariant 0 <= sum <= shown[..at].sum() * point + 100 * by.parts[..at].sum()

    sum += (percent * point - 100 * by.parts[at]).abs()
  }

  sum
}
