// Adds up an option's scores by a set of weights.
//
// A figure, such as a total, is a whole number in which one point is the sum of the weights' parts.
// So nothing is rounded until it's shown.
import ./answers { max_priorities }
import ./compromise
import ./equality { is_more, is_more_in }
import ./scores { Score, top_score }
import ./weights { Weights }

pub type Figure = Int where 0 <= it <= top_score * max_priorities * compromise.most_parts

// Scores are in tenths, so this is ten times the sum of each score times its share.
pub spec fn weighted(row: [Score], by: Weights) -> Int {
  range_list(0, row.size).sum(at => row[at] * by.parts[at])
}

pub fn contributions(row: [Score], by: Weights) -> List<Figure> {
  require row.size == by.parts.size
  claim never panics
  claim terminates
  claim result.size == row.size and result.sum() == weighted(row, by)
  claim every at, figure in result { figure == row[at] * by.parts[at] }

  List.filled_by(row.size, at => row[at] * by.parts[at])
}

pub fn total(row: [Score], by: Weights) -> Figure {
  require row.size == by.parts.size
  claim never panics
  claim terminates
  claim result == weighted(row, by) and result <= 100 * by.parts.sum()

  proof is_out_of_100(row, by)
  contributions(row, by).sum()
}

proof fn is_out_of_100(row: [Score], by: Weights) {
  require row.size == by.parts.size
  claim 0 <= weighted(row, by) <= 100 * by.parts.sum()
}

pub spec fn is_as_good(a: [Score], b: [Score]) -> Bool {
  a.size == b.size and (every at in 0..a.size { a[at] >= b[at] })
}

pub proof fn better_totals_more(a: [Score], b: [Score], by: Weights) {
  require a.size == by.parts.size
  claim if is_as_good(a, b) { weighted(a, by) >= weighted(b, by) }
}

pub fn exceeds(a: Figure, b: Figure, by: Weights) -> Bool {
  claim never panics
  claim terminates
  claim result == is_more(a, b, by)

  a - b > by.slack()
}

// The figure is less than this many twentieths of a point, and doesn't count as equal to them.
spec fn is_under(twentieths: Int, figure: Int, by: Weights) -> Bool {
  point = by.parts.sum()
  is_more_in(20 * point, twentieths * point, 20 * figure, by)
}

// Rounding to a tenth turns on half of one, which is a twentieth.
const twentieths_per_point = 20

// How many whole twentieths of a point a figure reaches, or is equal to.
fn twentieths_in(figure: Figure, by: Weights) -> Int {
  point = by.parts.sum()
  (twentieths_per_point * figure + by.slack_for(twentieths_per_point * point)) / point
}

// The nearest whole number of tenths of a point, with halves rounded up.
pub fn tenths(figure: Figure, by: Weights) -> Int {
  claim never panics
  claim not is_under(2 * result - 1, figure, by) and is_under(2 * result + 1, figure, by)

  (twentieths_in(figure, by) + 1) / 2
}

pub fn is_under_a_tenth(figure: Figure, by: Weights) -> Bool {
  claim result == is_under(2, figure, by)

  twentieths_in(figure, by) < 2
}

pub fn write(figure: Figure, by: Weights) -> Text {
  rounded = tenths(figure, by)
  "{rounded / 10}.{rounded % 10}"
}
