// Turns answers into weights, and weights into percentages.
import ./answers { Answer, Count, are_within, max_priorities }
import ./compromise
import ./equal_shares { is_best, is_fair, shows_equals_alike }
import ./equality { are_equal }
import ./exact { fits, is_consistent }
import ./islands { is_connected }

type Points = Decimal(0)

// Weights that aren't exact tie to within a millionth of a point, which is far above their error.
const tie_precision = 1_000_000

// Only the ratios between the parts mean anything.
pub type Weights { pub readonly parts: List<Int>, pub readonly is_exact: Bool }
  claim @parts.size > 0 and (every part in @parts { part > 0 })
  claim @parts.sum() <= max_priorities * compromise.most_parts

pub fn derive(count: Count, answers: [Answer]) -> Weights? {
  require are_within(count, answers)
  claim never panics
  claim terminates

  // There are no weights until the answers connect every priority, and then there always are.
  claim (result is not none) == (count >= 2 and is_connected(count, answers))
  claim if result is some(found) { found.parts.size == count }

  // A priority that nobody has been asked about never gets a weight.
  claim if result is not none {
    every priority in 0..count { answers.any(answer => answer.mentions(priority)) }
  }

  // Perfectly consistent answers give back exactly their ratios, and no others are called exact.
  claim if result is some(found) { found.is_exact == is_consistent(count, answers) }
  claim if result is some(found) and found.is_exact { fits(found.parts, count, answers) }

  if count < 2 or not islands.are_joined(count, answers) { return none }
  if exact.solve(count, answers) is some(parts) { return Weights { parts, is_exact: true } }
  Weights { parts: compromise.solve(count, answers), is_exact: false }
}

// Gives each priority the mean of its shares.
pub fn average(count: Count, all: [Weights]) -> Weights {
  require count > 0 and not all.is_empty()
  proved require every one in all { one.parts.size == count }
  claim result.parts.size == count and not result.is_exact

  means = List.filled_by(count, at => all.sum(one => one.share(at)) / F64(all.size))
  Weights { parts: means.map(mean => compromise.to_parts(mean.round_to(12))), is_exact: false }
}

// The most by which two figures can differ and be equal, if one point is `point` in their units.
pub fn Weights.slack_for(self, point: Int) -> Int {
  if @is_exact { 0 } else { point / tie_precision }
}

// The same for the usual units, in which a point is the sum of the parts.
pub fn Weights.slack(self) -> Int { @slack_for(@parts.sum()) }

// Whole percentages, which are the same for equal weights wherever they can be and total 100.
pub fn Weights.percentages(self) -> List<Int> {
  claim never panics
  claim terminates
  claim result.size == @parts.size and result.sum() == 100
  claim every percent in result { 0 <= percent <= 100 }

  // Each is less than one point from its true share.
  claim every at in 0..@parts.size {
    (result[at] - 1) * @parts.sum() < 100 * @parts[at] < (result[at] + 1) * @parts.sum()
  }

  // Equal weights show the same, unless no fair way of rounding totals 100.
  spec can_be_fair = any shown: List<Int> { is_fair(shown, self) }
  claim if can_be_fair { shows_equals_alike(result, self) }

  // The largest remainder stands, unless it parts equal weights that needn't be.
  claim if can_be_fair and not shows_equals_alike(@by_largest_remainder(), self) {
    is_best(result, self)
  } else {
    result == @by_largest_remainder()
  }

  usual = @by_largest_remainder()
  if not equal_shares.splits_equals(usual, self) { return usual }
  equal_shares.nearest(self) else usual
}

fn Weights.by_largest_remainder(self) -> List<Int> {
  claim never panics
  claim terminates
  claim result.sum() == 100 and @is_rounded_to(result)

  // A tie goes to the earlier priority.
  claim every later in 0..@parts.size {
    every earlier in 0..later { not @is_lost_tie(earlier, later, result) }
  }

  shares = Points.units(100).split_by_weights(@parts) else panic("every part is positive")
  var shown = shares.map(share => share.units)
  while @lost_tie(shown) is some((earlier, later)) {
    invariant shown.sum() == 100 and @is_rounded_to(shown)
    decreases lateness(shown).sum()

    spec before = lateness(shown)
    shown[earlier] += 1
    shown[later] -= 1
    prove lateness(shown) == before
      .with_item_at(earlier, before[earlier] + earlier)
      .with_item_at(later, before[later] - later)
  }

  shown
}

// Each point counts for its priority's place, so moving one earlier brings the total down.
spec fn lateness(shown: [Int]) -> List<Int> { range_list(0, shown.size).map(at => at * shown[at]) }

// Two priorities that tie, of which only the later has been rounded up.
fn Weights.lost_tie(self, shown: [Int]) -> (Size, Size)? {
  proved require @is_rounded_to(shown)
  claim if result is some((earlier, later)) {
    earlier < later < shown.size and @is_lost_tie(earlier, later, shown)
  } else {
    every later in 0..shown.size {
      every earlier in 0..later { not @is_lost_tie(earlier, later, shown) }
    }
  }

  (point, slack) = (@parts.sum(), @slack())
  for later in 0..shown.size {
    for earlier in 0..later {
      (first, second) = (100 * @parts[earlier], 100 * @parts[later])
      is_later_ahead = shown[earlier] * point < first and shown[later] * point > second
      if is_later_ahead and (first % point - second % point).abs() <= slack {
        return (earlier, later)
      }
    }
  }

  none
}

spec fn Weights.is_rounded_to(self, shown: [Int]) -> Bool {
  shown.size == @parts.size and every at, percent in shown {
    0 <= percent <= 100
      and (percent - 1) * @parts.sum() < 100 * @parts[at] < (percent + 1) * @parts.sum()
  }
}

// Both shares have the same fraction of a point over, yet the earlier went down and the later up.
spec fn Weights.is_lost_tie(self, earlier: Int, later: Int, shown: [Int]) -> Bool {
  total = @parts.sum()
  are_equal(100 * @parts[earlier] % total, 100 * @parts[later] % total, self)
    and shown[earlier] * total < 100 * @parts[earlier]
    and shown[later] * total > 100 * @parts[later]
}

// A priority's unrounded share, from 0 to 1.
pub fn Weights.share(self, priority: Size) -> F64 { F64(@parts[priority]) / F64(@parts.sum()) }

// It's well clear of zero and infinity, so it's safe to divide by.
pub spec fn is_ratio(value: F64) -> Bool { 1e-20 <= value <= 1e20 }

pub fn Weights.ratio(self, over: Size, under: Size) -> F64 {
  require over < @parts.size and under < @parts.size
  claim is_ratio(result)

  F64(@parts[over]) / F64(@parts[under])
}

pub fn Weights.heaviest_first(self) -> List<Size> {
  claim never panics
  claim terminates

  // Each priority is listed once, so what's shown in this order still totals 100.
  claim result.size == @parts.size and (every at in 0..@parts.size { result.has(at) })
  claim every at in result { at < @parts.size }
  claim is_permutation(result, range_list(0, @parts.size))

  // The percentages come first, since the winner of a tie may be a hair lighter than the loser.
  claim every at in 1..result.size {
    (above, below) = (@percentages()[result[at - 1]], @percentages()[result[at]])
    above > below or (above == below and @parts[result[at - 1]] >= @parts[result[at]])
  }

  shown = @percentages()
  places: List<Size> = List.filled_by(@parts.size, at => at)
  places.sorted_by(at => (-shown[at], -@parts[at]))
}

pub fn Weights.lowest_terms(self) -> List<Int> {
  claim never panics
  claim terminates
  claim result.size == @parts.size and (every term in result { term > 0 })

  // Every ratio is as it was.
  claim every a in 0..@parts.size {
    every b in 0..@parts.size { result[a] * @parts[b] == result[b] * @parts[a] }
  }

  // No common factor is left.
  claim every factor: Int {
    if divides_all(factor, result) { factor == 1 }
  }

  divisor = common_divisor(@parts)
  terms = @parts.map(part => part / divisor)

  // Such a factor would make a common divisor that's greater than the greatest.
  prove every factor: Int {
    if divides_all(factor, terms) { factor == 1 }
  } by {
    prove factor * divisor <= @parts[0]
    prove divides_all(factor * divisor, @parts)
  }

  terms
}

fn common_divisor(parts: [Int]) -> Int {
  proved require parts.size > 0 and (every part in parts { part > 0 })
  claim result > 0 and divides_all(result, parts)
  claim every other: Int {
    if other > 0 and divides_all(other, parts) { other <= result }
  }

  var divisor = parts[0]
  for at, part in parts {
    invariant divisor > 0 and divides_all(divisor, parts[..at])
    invariant every other: Int {
      if other > 0 and divides_all(other, parts) { divisor % other == 0 }
    }

    divisor = divisor.gcd(part)
  }

  divisor
}

spec fn divides_all(divisor: Int, parts: [Int]) -> Bool {
  divisor > 0 and (every part in parts { part % divisor == 0 })
}

// Whoever reads "Exactly 6 : 3 : 1" can check each of their answers against it.
pub proof fn lowest_terms_fit(found: Weights, count: Count, answers: [Answer]) {
  require fits(found.parts, count, answers)
  claim fits(found.lowest_terms(), count, answers)
}
