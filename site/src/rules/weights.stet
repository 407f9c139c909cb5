// Turns answers into weights.
import ./answers { Answer, Count, are_within, max_priorities }
import ./compromise
import ./exact { fits, is_consistent }
import ./islands { is_connected }

// Weights that aren't exact tie to within a millionth of a point, which is far above their error.
const tie_precision = 1_000_000

// Only the ratios between the parts mean anything.
pub type Weights { pub readonly parts: List<Int>, pub readonly is_exact: Bool }
  claim @parts.size > 0 and (every part in @parts { part > 0 })
  claim @parts.sum() <= max_priorities * compromise.most_parts

pub fn derive(count: Count, answers: [Answer]) -> Weights? {
  require are_within(count, answers)
  claim never panics
  claim terminates

  // There are no weights until the answers connect every priority, and then there always are.
  claim (result is not none) == (count >= 2 and is_connected(count, answers))
  claim if result is some(found) { found.parts.size == count }

  // A priority that nobody has been asked about never gets a weight.
  claim if result is not none {
    every priority in 0..count { answers.any(answer => answer.mentions(priority)) }
  }

  // Perfectly consistent answers give back exactly their ratios, and no others are called exact.
  claim if result is some(found) { found.is_exact == is_consistent(count, answers) }
  claim if result is some(found) and found.is_exact { fits(found.parts, count, answers) }

  if count < 2 or not islands.are_joined(count, answers) { return none }
  if exact.solve(count, answers) is some(parts) { return Weights { parts, is_exact: true } }
  Weights { parts: compromise.solve(count, answers), is_exact: false }
}

// Gives each priority the mean of its shares.
pub fn average(count: Count, all: [Weights]) -> Weights {
  require count > 0 and not all.is_empty()
  proved require every one in all { one.parts.size == count }
  claim result.parts.size == count and not result.is_exact

  means = List.filled_by(count, at => all.sum(one => one.share(at)) / F64(all.size))
  Weights { parts: means.map(mean => compromise.to_parts(mean.round_to(12))), is_exact: false }
}

// The most by which two figures can differ and be equal, if one point is `point` in their units.
pub fn Weights.slack_for(self, point: Int) -> Int {
  if @is_exact { 0 } else { point / tie_precision }
}

// The same for the usual units, in which a point is the sum of the parts.
pub fn Weights.slack(self) -> Int { @slack_for(@parts.sum()) }

// A priority's unrounded share, from 0 to 1.
pub fn Weights.share(self, priority: Size) -> F64 { F64(@parts[priority]) / F64(@parts.sum()) }

// It's well clear of zero and infinity, so it's safe to divide by.
pub spec fn is_ratio(value: F64) -> Bool { 1e-20 <= value <= 1e20 }

pub fn Weights.ratio(self, over: Size, under: Size) -> F64 {
  require over < @parts.size and under < @parts.size
  claim is_ratio(result)

  F64(@parts[over]) / F64(@parts[under])
}

pub fn Weights.lowest_terms(self) -> List<Int> {
  claim never panics
  claim terminates
  claim result.size == @parts.size and (every term in result { term > 0 })

  // Every ratio is as it was.
  claim every a in 0..@parts.size {
    every b in 0..@parts.size { result[a] * @parts[b] == result[b] * @parts[a] }
  }

  // No common factor is left.
  claim every factor: Int {
    if divides_all(factor, result) { factor == 1 }
  }

  divisor = common_divisor(@parts)
  terms = @parts.map(part => part / divisor)

  // Such a factor would make a common divisor that's greater than the greatest.
  prove every factor: Int {
    if divides_all(factor, terms) { factor == 1 }
  } by {
    prove factor * divisor <= @parts[0]
    prove divides_all(factor * divisor, @parts)
  }

  terms
}

fn common_divisor(parts: [Int]) -> Int {
  proved require parts.size > 0 and (every part in parts { part > 0 })
  claim result > 0 and divides_all(result, parts)
  claim every other: Int {
    if other > 0 and divides_all(other, parts) { other <= result }
  }

  var divisor = parts[0]
  for at, part in parts {
    invariant divisor > 0 and divides_all(divisor, parts[..at])
    invariant every other: Int {
      if other > 0 and divides_all(other, parts) { divisor % other == 0 }
    }

    divisor = divisor.gcd(part)
  }

  divisor
}

spec fn divides_all(divisor: Int, parts: [Int]) -> Bool {
  divisor > 0 and (every part in parts { part % divisor == 0 })
}

// Whoever reads "Exactly 6 : 3 : 1" can check each of their answers against it.
pub proof fn lowest_terms_fit(found: Weights, count: Count, answers: [Answer]) {
  require fits(found.parts, count, answers)
  claim fits(found.lowest_terms(), count, answers)
}
