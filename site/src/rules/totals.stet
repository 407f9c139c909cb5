// Adds up an option's scores by a set of weights.
//
// A figure, such as a total, is a whole number in which one point is the sum of the weights' parts.
// So nothing is rounded until it's shown.
import ./answers { max_priorities }
import ./compromise
import ./scores { Score, top_score }
import ./weights { Weights, tie_precision }

pub type Figure = Int where 0 <= it <= top_score * max_priorities * compromise.most_parts

// Scores are in tenths, so this is ten times the sum of each score times its share.
pub spec fn weighted(row: [Score], by: Weights) -> Int {
  range_list(0, row.size).sum(at => row[at] * by.parts[at])
}

pub fn contributions(row: [Score], by: Weights) -> List<Figure> {
  require row.size == by.parts.size
  claim never panics
  claim terminates
  claim result.size == row.size and result.sum() == weighted(row, by)
  claim every at, figure in result { figure == row[at] * by.parts[at] }

  List.filled_by(row.size, at => row[at] * by.parts[at])
}

pub fn total(row: [Score], by: Weights) -> Figure {
  require row.size == by.parts.size
  claim never panics
  claim terminates
  claim result == weighted(row, by) and result <= 100 * by.parts.sum()

  proof is_out_of_100(row, by)
  contributions(row, by).sum()
}

proof fn is_out_of_100(row: [Score], by: Weights) {
  require row.size == by.parts.size
  claim 0 <= weighted(row, by) <= 100 * by.parts.sum()
}

pub spec fn is_as_good(a: [Score], b: [Score]) -> Bool {
  a.size == b.size and (every at in 0..a.size { a[at] >= b[at] })
}

pub proof fn better_totals_more(a: [Score], b: [Score], by: Weights) {
  require a.size == by.parts.size
  claim if is_as_good(a, b) { weighted(a, by) >= weighted(b, by) }
}

pub fn exceeds(a: Figure, b: Figure, by: Weights) -> Bool {
  claim never panics
  claim terminates
  claim result == (a > b and (by.is_exact or (a - b) * 1_000_000 > by.parts.sum()))

  a - b > by.slack()
}

// The nearest whole number of tenths of a point, with halves rounded up.
pub fn tenths(figure: Figure, by: Weights) -> Int {
  spec point = by.parts.sum()

  // In millionths of a point, with one more allowed if the weights aren't exact.
  spec lifted = 1_000_000 * figure + (if by.is_exact { 0 } else { point })
  claim never panics
  claim (100_000 * result - 50_000) * point <= lifted < (100_000 * result + 50_000) * point

  sum = by.parts.sum()
  allowance = if by.is_exact { 0 } else { 20 * sum / tie_precision }
  (20 * figure + sum + allowance) / (2 * sum)
}

pub fn is_under_a_tenth(figure: Figure, by: Weights) -> Bool {
  spec point = by.parts.sum()
  claim result == (1_000_000 * figure + (if by.is_exact { 0 } else { point }) < 100_000 * point)

  sum = by.parts.sum()
  sum - 10 * figure > if by.is_exact { 0 } else { 10 * sum / tie_precision }
}

pub fn write(figure: Figure, by: Weights) -> Text {
  rounded = tenths(figure, by)
  "{rounded / 10}.{rounded % 10}"
}
