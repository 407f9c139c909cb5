// Who would be ahead if one priority had another weight, while the others kept their proportions.
import ./equality { is_more_in }
import ./ranking { are_sized }
import ./scores { Option, Score }
import ./totals { Figure, weighted }
import ./weights { Weights }

pub type Percent = Int where 0 <= it <= 100

// What the other priorities weigh together. After a move, one point is a hundred times that.
spec fn rest(priority: Size, by: Weights) -> Int { by.parts.sum() - by.parts[priority] }

spec fn moved_part(at: Int, priority: Size, percent: Int, by: Weights) -> Int {
  if at == priority { percent * rest(priority, by) } else { (100 - percent) * by.parts[at] }
}

spec fn moved_total(row: [Score], priority: Size, percent: Int, by: Weights) -> Int {
  range_list(0, row.size).sum(at => row[at] * moved_part(at, priority, percent, by))
}

// With the priority at this percentage, some option that has no blank beats `own`.
pub spec fn is_overtaken(
  own: Option,
  priority: Size,
  percent: Int,
  options: [Option],
  by: Weights,
) -> Bool {
  any other in options {
    theirs = moved_total(other.filled(0), priority, percent, by)
    mine = moved_total(own.filled(0), priority, percent, by)
    not other.has_blank() and is_more_in(100 * rest(priority, by), theirs, mine, by)
  }
}

// A total moves in a straight line, from a hundred times `low` at 0% to as many times `high`.
data Line { low: Figure, high: Figure }

fn Line.at(self, percent: Percent) -> i128 {
  claim result == (100 - percent) * @low + percent * @high

  i128(100 - percent) * @low + i128(percent) * @high
}

fn line_for(row: [Score], priority: Size, by: Weights) -> Line {
  proved require row.size == by.parts.size and priority < row.size
  claim never panics
  claim terminates
  claim every percent: Percent {
    result.at(percent) == moved_total(row, priority, percent, by)
  }

  low = totals.total(row, by) - totals.contributions(row, by)[priority]
  high = row[priority] * (by.parts.sum() - by.parts[priority])
  prove every percent: Percent {
    moved_total(row, priority, percent, by) == (100 - percent) * low + percent * high
  } by {
    is_straight(row, priority, percent, by)
  }

  Line { low, high }
}

proof fn is_straight(row: [Score], priority: Size, percent: Percent, by: Weights) {
  require row.size == by.parts.size and priority < row.size
  claim moved_total(row, priority, percent, by)
    == (100 - percent) * (weighted(row, by) - row[priority] * by.parts[priority])
      + percent * (row[priority] * rest(priority, by))

  all = range_list(0, row.size)
  sum_scaled(
    all,
    100 - percent,
    at => row[at] * by.parts[at],
    at => row[at] * ((100 - percent) * by.parts[at]),
  )
  sum_differs_at(
    all,
    priority,
    at => row[at] * moved_part(at, priority, percent, by),
    at => row[at] * ((100 - percent) * by.parts[at]),
  )
}

// For each percentage from 0 to 100, the options with no blanks that nobody beats there.
pub fn leaders(priority: Size, options: [Option], by: Weights) -> List<List<Size>> {
  require are_sized(options, by) and priority < by.parts.size
  claim never panics
  claim terminates
  claim result.size == 101
  claim every firsts in result {
    every first in firsts { first < options.size }
  }

  claim every percent, firsts in result {
    every at, own in options {
      firsts.has(at)
        == (not own.has_blank() and not is_overtaken(own, priority, percent, options, by))
    }
  }

  lines = options.map(option => line_for(option.filled(0), priority, by))
  is_ranked = options.map(option => not option.has_blank())
  slack = by.slack_for(100 * (by.parts.sum() - by.parts[priority]))
  List.filled_by(101, percent => unbeaten(lines.map(line => line.at(percent)), is_ranked, slack))
}

fn unbeaten(figures: [i128], is_ranked: [Bool], slack: Int) -> List<Size> {
  proved require figures.size == is_ranked.size and (every figure in figures { figure >= 0 })
  claim never panics
  claim terminates
  claim every first in result { first < figures.size }
  claim every at, own in figures {
    result.has(at)
      == (is_ranked[at]
        and every other, figure in figures { not is_ranked[other] or figure - own <= slack })
  }

  all: List<Size> = List.filled_by(figures.size, at => at)
  ranked = all.filter(at => is_ranked[at])
  ranked.filter(at => ranked.all(other => figures[other] - figures[at] <= slack))
}
