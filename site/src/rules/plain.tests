// A slow way to weigh answers and rank options, for tests to compare with. It shares no code with
// the real one.
import ./answers { Answer }
import ./decision { Decision }
import ./scores { Option }

// Each priority's weight when `anchor` weighs 1, or none if no chain of answers reaches it. It
// moves each logarithm to the mean of what its answers ask for, until they all settle.
pub fn weights_from(anchor: Size, count: Size, answers: [Answer]) -> List<F64?> {
  var logs: List<F64?> = List.filled(count, none)
  logs[anchor] = 0.0
  var is_moving = true
  while is_moving {
    is_moving = false
    for priority in 0..count {
      asked = answers.filter_map(answer => asked_of(priority, answer, logs))
      if asked.is_empty() { continue }
      mean = asked.sum() / F64(asked.size)
      if not (logs[priority] is some(was) and (was - mean).abs() < 1e-12) { is_moving = true }
      logs[priority] = mean
    }
  }

  base = logs[anchor] else panic("the anchor was set first")
  logs.map(log => log.map(it => (it - base).exp()))
}

fn asked_of(priority: Size, answer: Answer, logs: [F64?]) -> F64? {
  if answer.heavier == priority { return (try logs[answer.lighter]) + F64(answer.times).ln() }
  if answer.lighter == priority { return (try logs[answer.heavier]) - F64(answer.times).ln() }
  none
}

// Each priority's share of the whole, or none if the answers don't connect.
pub fn shares(count: Size, answers: [Answer]) -> List<F64>? {
  reached = weights_from(0, count, answers).filter_map(weight => weight)
  if reached.size < count { return none }
  reached.map(weight => weight / reached.sum())
}

// Shares in whole numbers, with the size of a point and how far apart two equal figures can be.
data Points { shares: List<Int>, point: Int, allowance: Int }

// Whole weights that are in nearly these proportions.
pub fn parts_of(fractions: [F64]) -> List<Int> {
  fractions.map(fraction => (fraction * 1e15).round().to_int() else panic("a share is finite"))
}

// If the largest remainders part two equal shares, it tries every way of rounding each up or down.
pub fn percentages(parts: [Int], is_exact: Bool) -> List<Int> {
  point = parts.sum()
  allowance = if is_exact { 0 } else { point / 1_000_000 }
  points = Points { shares: parts.map(part => 100 * part), point, allowance }
  usual = points.by_largest_remainder()
  if points.look_alike_in(usual) { return usual }

  // Those that give more to an earlier priority come first.
  var ways: List<List<Int>> = [[]]
  for share in points.shares {
    ways = ways.flat_map(way => [way + [share / point + 1], way + [share / point]])
  }

  allowed = ways.filter(way => points.allow(way))
  least = allowed.map(way => points.distance(way)).min() else return usual
  allowed.first_where(way => points.distance(way) - least <= allowance) else panic("one is nearest")
}

fn Points.look_alike_in(self, shown: [Int]) -> Bool {
  for a, one in @shares {
    for b, other in @shares {
      if (one - other).abs() <= @allowance and shown[a] != shown[b] { return false }
    }
  }

  true
}

fn Points.allow(self, shown: [Int]) -> Bool {
  if shown.sum() != 100 or not @look_alike_in(shown) { return false }
  for a, one in @shares {
    whole = (one + @point / 2) / @point
    if (one - whole * @point).abs() <= @allowance and shown[a] != whole { return false }
    for b, other in @shares {
      if other - one > @allowance and shown[a] > shown[b] { return false }
    }
  }

  true
}

fn Points.distance(self, shown: [Int]) -> Int {
  List.filled_by(shown.size, at => (shown[at] * @point - @shares[at]).abs()).sum()
}

// Hands out the points one at a time, each to the first of those who are owed the most.
fn Points.by_largest_remainder(self) -> List<Int> {
  var given = List.filled(@shares.size, 0)
  for _ in 0..100 {
    owed = List.filled_by(given.size, at => @shares[at] - given[at] * @point)
    next = owed.find_where(own => owed.all(other => other - own <= @allowance))
    given[next else panic("someone is owed the most")] += 1
  }

  given
}

pub fn group_shares(made: Decision) -> List<F64> {
  own = made.members.filter_map(member => shares(made.priorities.size, member.answers))
  List.filled_by(made.priorities.size, at => own.sum(it => it[at]) / F64(own.size))
}

// Ten times the sum of each score times its share, or none if there's a blank.
pub fn total(option: Option, fractions: [F64]) -> F64? {
  var sum = 0.0
  for at, score in option.scores { sum += F64(try score) / 10.0 * fractions[at] }
  10.0 * sum
}

// Each ranked option's place, its number, and its total in tenths.
pub fn ranking(options: [Option], fractions: [F64]) -> List<(Int, Size, Int)> {
  all = options.filter_map(option => total(option, fractions))
  var rows = List<(Int, Size, Int)>()
  for at, option in options {
    own = total(option, fractions) else continue
    rounded = ((own + 1e-6) * 10.0 + 0.5).floor().to_int() else panic("a total is finite")
    rows.push((1 + all.count(other => other > own + 1e-6), at, rounded))
  }

  rows.sorted()
}

// Each has its priority, its percentage and who leads there. It ranks afresh at every percentage.
pub fn tipping_points(options: [Option], fractions: [F64]) -> List<(Size, Int, List<Size>)>? {
  [leader] = firsts(options, fractions) else return none
  if ranking(options, fractions).size < 2 { return none }
  var found = List<(F64, (Size, Int, List<Size>))>()
  for priority, now in fractions {
    for way in [1.0, -1.0] {
      tried = List.filled_by(101, percent => {
        share = F64(percent) / 100.0
        moved = List.filled_by(fractions.size, at => {
          if at == priority { share } else { fractions[at] * (1.0 - share) / (1.0 - now) }
        })

        (way * 100.0 * (share - now), (priority, Int(percent), firsts(options, moved)))
      })

      beaten = tried.filter(((distance, tip)) => distance > 0.0 and not tip.2.has(leader))
      found.push(beaten.min_by(it => it.0) else continue)
    }
  }

  var ordered = List<(Size, Int, List<Size>)>()
  while found.find_where(own => found.all(other => own.0 - other.0 <= 1e-6)) is some(next) {
    ordered.push(found.remove(next).1)
  }

  ordered
}

fn firsts(options: [Option], fractions: [F64]) -> List<Size> {
  ranking(options, fractions).filter(row => row.0 == 1).map(row => row.1)
}
