// Rounds shares so that priorities of equal weight show the same percentage.
//
// Shares and distances are whole numbers in which one point is the sum of the weights' parts.
import ./equality { are_equal, is_more }
import ./weights { Weights }

pub spec fn shows_equals_alike(shown: [Int], by: Weights) -> Bool {
  shown.size == by.parts.size and every a in 0..shown.size {
    every b in 0..shown.size {
      if are_equal(100 * by.parts[a], 100 * by.parts[b], by) { shown[a] == shown[b] }
    }
  }
}

// The share is rounded up or down, unless it's already whole. Then the whole number on its other
// side would be as good as a point away.
spec fn is_rounding_of(part: Int, percent: Int, by: Weights) -> Bool {
  point = by.parts.sum()
  0 <= percent <= 100
    and is_more(100 * part, (percent - 1) * point, by)
    and is_more((percent + 1) * point, 100 * part, by)
}

// Each share is rounded, and only a heavier priority shows more than another. `shown` may stop
// short of the last priority.
spec fn starts_fairly(shown: [Int], by: Weights) -> Bool {
  shown.size <= by.parts.size
    and (every at, percent in shown { is_rounding_of(by.parts[at], percent, by) })
    and (every a in 0..shown.size {
      every b in 0..shown.size {
        if shown[a] > shown[b] { is_more(100 * by.parts[a], 100 * by.parts[b], by) }
      }
    })
}

pub spec fn is_fair(shown: [Int], by: Weights) -> Bool {
  shown.size == by.parts.size and shown.sum() == 100 and starts_fairly(shown, by)
}

spec fn differences(shown: [Int], by: Weights) -> Int {
  range_list(0, min(shown.size, by.parts.size))
    .sum(at => (shown[at] * by.parts.sum() - 100 * by.parts[at]).abs())
}

spec fn is_nearest(shown: [Int], by: Weights) -> Bool {
  is_fair(shown, by) and every other: List<Int> {
    if is_fair(other, by) {
      not is_more(differences(shown, by), differences(other, by), by)
    }
  }
}

// Of the nearest, it gives more to the earliest priority on which they differ, as lists compare.
pub spec fn is_best(shown: List<Int>, by: Weights) -> Bool {
  is_nearest(shown, by) and every other: List<Int> {
    if is_nearest(other, by) { not other > shown }
  }
}

// What a reader of the minutes could check, without knowing how the rounding is found.
pub proof fn best_is_as_promised(shown: List<Int>, by: Weights) {
  require is_best(shown, by)

  // A share that's already whole stays as it is.
  claim every at, part in by.parts {
    every whole in 0..=100 {
      if are_equal(100 * part, whole * by.parts.sum(), by) { shown[at] == whole }
    }
  }

  // A lighter priority never shows more than a heavier one.
  claim every a in 0..shown.size {
    every b in 0..shown.size { by.parts[a] > by.parts[b] or shown[a] <= shown[b] }
  }

  // Nothing that's as near gives more to the first priority on which they differ.
  claim every other: List<Int> {
    every at in 0..shown.size {
      if is_nearest(other, by) and other[..at] == shown[..at] { other[at] <= shown[at] }
    }
  }
}

pub fn splits_equals(shown: [Int], by: Weights) -> Bool {
  require shown.size == by.parts.size
  claim result == not shows_equals_alike(shown, by)

  slack = by.slack()
  for later in 0..shown.size {
    for earlier in 0..later {
      apart = 100 * (by.parts[earlier] - by.parts[later]).abs()
      if shown[earlier] != shown[later] and apart <= slack { return true }
    }
  }

  false
}

// The fair rounding that's nearest the shares, or none if no fair one totals 100, as with thirds.
pub fn nearest(by: Weights) -> List<Int>? {
  claim never panics
  claim terminates
  claim if result is some(shown) {
    is_best(shown, by)
  } else {
    every shown: List<Int> { not is_fair(shown, by) }
  }

  fair = roundings(by).filter(shown => total(shown, by) == 100)
  prove every shown: List<Int> { fair.has(shown) == is_fair(shown, by) }
  near = nearest_among(fair, by)
  prove every shown: List<Int> { near.has(shown) == is_nearest(shown, by) }

  // Lists compare by the first place in which they differ.
  near.max()
}

// It can't overflow, since each percentage is 100 at most.
fn total(shown: [Int], by: Weights) -> Int {
  proved require starts_fairly(shown, by)
  claim never panics
  claim result == shown.sum()

  shown.sum()
}

fn nearest_among(fair: [List<Int>], by: Weights) -> List<List<Int>> {
  proved require every shown in fair { is_fair(shown, by) }
  claim never panics
  claim result.is_empty() == fair.is_empty()
  claim every shown: List<Int> {
    result.has(shown)
      == (fair.has(shown) and every other in fair {
        not is_more(differences(shown, by), differences(other, by), by)
      })
  }

  distances = fair.map(shown => distance(shown, by))
  least = distances.min() else return []
  prove every shown in fair { differences(shown, by) >= least }
  limit = least + by.slack()
  var near = List<List<Int>>()
  for at, shown in fair {
    invariant near == fair[..at].filter(it => differences(it, by) <= limit)

    if distances[at] <= limit { near.push(shown) }
  }

  near
}

// Every fair rounding, whatever its total. It's built up a priority at a time.
fn roundings(by: Weights) -> List<List<Int>> {
  claim never panics
  claim every shown in result { shown.size == by.parts.size and starts_fairly(shown, by) }
  claim every shown: List<Int> {
    if is_fair(shown, by) { result.has(shown) }
  }

  // Parts are compared in place of shares, which are a hundred times larger and slow in a browser.
  margin = by.slack() / 100
  var found: List<List<Int>> = [[]]
  for at in 0..by.parts.size {
    invariant every start in found { start.size == at and starts_fairly(start, by) }
    invariant every shown: List<Int> {
      if is_fair(shown, by) { found.has(shown[..at]) }
    }

    percents = choices(at, by)
    var longer = List<List<Int>>()
    for done, start in found {
      invariant every shown: List<Int> {
        if is_fair(shown, by) and found[..done].has(shown[..at]) { longer.has(shown[..at + 1]) }
      }

      for tried, percent in percents {
        invariant every shown: List<Int> {
          if is_fair(shown, by)
              and (found[..done].has(shown[..at])
                or (start == shown[..at] and percents[..tried].has(shown[at]))) {
            longer.has(shown[..at + 1])
          }
        }

        if can_follow(start, percent, by, margin) { longer.push(start + [percent]) }
      }
    }

    found = longer
  }

  found
}

// The whole percentages on either side of a share, or just the one that it already is.
fn choices(priority: Size, by: Weights) -> List<Int> {
  proved require priority < by.parts.size
  claim every percent: Int {
    result.has(percent) == is_rounding_of(by.parts[priority], percent, by)
  }

  (share, point) = (100 * by.parts[priority], by.parts.sum())
  (down, over) = (share / point, share % point)
  if over <= by.slack() { return [down] }
  if point - over <= by.slack() { return [down + 1] }
  [down, down + 1]
}

// Whether the next priority can show this, given that only a heavier one may show more.
fn can_follow(start: [Int], percent: Int, by: Weights, margin: Int) -> Bool {
  proved require start.size < by.parts.size
  proved require every a in by.parts {
    every b in by.parts { is_more(100 * a, 100 * b, by) == (a - b > margin) }
  }

  proved require starts_fairly(start, by) and is_rounding_of(by.parts[start.size], percent, by)
  claim never panics
  claim result == starts_fairly(start + [percent], by)

  for at, other in start {
    lead = by.parts[start.size] - by.parts[at]
    if (percent > other and lead <= margin) or (percent < other and -lead <= margin) {
      return false
    }
  }

  true
}

// The sum of the differences from the shares.
fn distance(shown: [Int], by: Weights) -> Int {
  proved require is_fair(shown, by)
  claim never panics
  claim result == differences(shown, by) and 0 <= result <= 200 * by.parts.sum()

  point = by.parts.sum()
  var sum = 0
  for at, percent in shown {
    invariant sum
      == range_list(0, at).sum(it => (shown[it] * by.parts.sum() - 100 * by.parts[it]).abs())
    invariant 0 <= sum <= shown[..at].sum() * point + 100 * by.parts[..at].sum()

    sum += (percent * point - 100 * by.parts[at]).abs()
  }

  sum
}
