// Rounds shares so that priorities of equal weight show the same percentage.
import ./weights { Weights }

pub fn splits_equals(shown: [Int], by: Weights) -> Bool {
  require shown.size == by.parts.size

  slack = by.slack()
  for later in 0..shown.size {
    for earlier in 0..later {
      apart = 100 * (by.parts[earlier] - by.parts[later]).abs()
      if shown[earlier] != shown[later] and apart <= slack { return true }
    }
  }

  false
}

// The fair rounding that's nearest the shares, or none if no fair one totals 100, as with thirds.
pub fn nearest(by: Weights) -> List<Int>? {
  fair = roundings(by).filter(shown => shown.sum() == 100)
  measured = fair.map(shown => (distance(shown, by), shown))
  limit = (try measured.map(it => it.0).min()) + by.slack()

  // Lists compare by the first place in which they differ.
  measured.filter(it => it.0 <= limit).map(it => it.1).max()
}

// Every fair rounding, whatever its total. It's built up a priority at a time.
fn roundings(by: Weights) -> List<List<Int>> {
  // Parts are compared in place of shares, which are a hundred times larger and slow in a browser.
  margin = by.slack() / 100
  var found: List<List<Int>> = [[]]
  for at in 0..by.parts.size {
    var longer = List<List<Int>>()
    for percent in choices(at, by) {
      for start in found {
        if can_follow(start, percent, by.parts, margin) { longer.push(start + [percent]) }
      }
    }

    found = longer
  }

  found
}

// The whole percentages on either side of a share, or just the one that it already is.
fn choices(priority: Size, by: Weights) -> List<Int> {
  (share, point) = (100 * by.parts[priority], by.parts.sum())
  (down, over) = (share / point, share % point)
  if over <= by.slack() { return [down] }
  if point - over <= by.slack() { return [down + 1] }
  [down, down + 1]
}

// Whether the next priority can show this, given that only a heavier one may show more.
fn can_follow(start: [Int], percent: Int, parts: [Int], margin: Int) -> Bool {
  for at, other in start {
    lead = parts[start.size] - parts[at]
    if (percent > other and lead <= margin) or (percent < other and -lead <= margin) { return false }
  }

  true
}

// The sum of the differences from the shares, where a point is the sum of the parts.
fn distance(shown: [Int], by: Weights) -> Int {
  point = by.parts.sum()
  List.filled_by(shown.size, at => (shown[at] * point - 100 * by.parts[at]).abs()).sum()
}
