// How far one priority's weight has to move before the leader is beaten.
import ./ranking { are_sized, rank }
import ./scores { Option, Score }
import ./totals { Figure, exceeds, weighted }
import ./weights { Weights, tie_precision }

pub type Percent = Int where 0 <= it <= 100

// One priority's weight at a whole percentage, while the others keep their proportions.
pub data Move { priority: Size, percent: Percent, is_up: Bool }

// `leaders` are the options that are first after the move, in the order entered.
pub data Tip { move: Move, leaders: List<Size> }

// The smallest move comes first. It's none without one leader among two or more ranked options.
pub fn find(options: [Option], by: Weights) -> List<Tip>? {
  require are_sized(options, by)
  claim never panics
  claim terminates

  ranked = rank(options, by)
  [leader] = ranking.leaders(ranked) else return none
  if ranked.size < 2 { return none }
  field = ranked.sorted_by(standing => standing.option).map(standing => Entrant {
    option: standing.option,
    row: options[standing.option].filled(0),
    total: standing.total,
  })

  in_front = field.first_where(it => it.option == leader) else panic("the leader is ranked")
  var tips = List<Tip>()
  for priority in 0..by.parts.size {
    for is_up in [true, false] {
      move = nearest(priority, is_up, in_front, field, by) else continue
      tips.push(Tip { move, leaders: leaders_after(move, field, by) })
    }
  }

  sizes = tips.map(tip => tip.move.size(by))
  tips.sorted_by(tip => sizes.count(other => exceeds(tip.move.size(by), other, by)))
}

data Entrant { option: Size, row: List<Score>, total: Figure }

// A priority's unrounded share, in percentage points.
pub fn share(priority: Size, by: Weights) -> Figure {
  require priority < by.parts.size

  100 * by.parts[priority]
}

fn Move.size(self, by: Weights) -> Figure {
  (@percent * by.parts.sum() - share(@priority, by)).abs()
}

fn nearest(priority: Size, is_up: Bool, leader: Entrant, field: [Entrant], by: Weights) -> Move? {
  (now, point) = (share(priority, by), by.parts.sum())
  for step in 0..=100 {
    move = Move { priority, percent: if is_up { step } else { 100 - step }, is_up }
    is_that_way = if is_up { move.percent * point > now } else { move.percent * point < now }
    if is_that_way and is_beaten(leader, move, field, by) { return move }
  }

  none
}

fn leaders_after(move: Move, field: [Entrant], by: Weights) -> List<Size> {
  field.filter(it => not is_beaten(it, move, field, by)).map(it => it.option)
}

fn is_beaten(own: Entrant, move: Move, field: [Entrant], by: Weights) -> Bool {
  rest = by.parts.sum() - by.parts[move.priority]
  slack = if by.is_exact { 0 } else { 100 * rest / tie_precision }
  bar = own.total_after(move, rest, by) + slack
  field.any(other => other.total_after(move, rest, by) > bar)
}

// `rest` is what the other priorities weigh together, and here one point is a hundred times that.
fn Entrant.total_after(self, move: Move, rest: Int, by: Weights) -> i128 {
  score = @row[move.priority]
  from_others = @total - score * by.parts[move.priority]
  i128(move.percent) * (score * rest) + i128(100 - move.percent) * from_others
}
