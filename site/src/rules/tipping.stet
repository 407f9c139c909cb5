// How far one priority's weight has to move before the leader is beaten.
import ./ranking { are_sized, rank }
import ./scores { Option }
import ./totals { Figure, exceeds }
import ./weights { Weights }
import ./what_if { Percent, is_overtaken }

// One priority's weight at a whole percentage, while the others keep their proportions.
pub data Move { priority: Size, percent: Percent, is_up: Bool }

// `leaders` are the options that are first after the move, in the order entered.
pub data Tip { move: Move, leaders: List<Size> }

// The smallest move comes first. It's none without one leader among two or more ranked options.
pub fn find(options: [Option], by: Weights) -> List<Tip>? {
  require are_sized(options, by)
  spec leaders = ranking.leaders(rank(options, by))
  claim never panics
  claim terminates
  claim (result is not none) == (leaders.size == 1 and rank(options, by).size >= 2)
  claim if result is some(tips) {
    every tip in tips { is_tip(tip, options[leaders[0]], options, by) }
  }

  claim if result is some(tips) {
    every priority in 0..by.parts.size { covers(tips, priority, options[leaders[0]], options, by) }
  }

  claim if result is some(tips) { is_smallest_first(tips, by) }

  ranked = rank(options, by)
  [leader] = ranking.leaders(ranked) else return none
  if ranked.size < 2 { return none }
  prove any standing in ranked { standing.option == leader }
  smallest_first(all_tips(leader, options, by), by)
}

// It's the nearest whole percentage that way at which the leader is beaten, with who's first there.
spec fn is_tip(tip: Tip, leader: Option, options: [Option], by: Weights) -> Bool {
  move = tip.move
  move.priority < by.parts.size
    and is_that_way(move, by)
    and is_overtaken(leader, move.priority, move.percent, options, by)
    and (every percent: Percent {
      not is_nearer(percent, move, by)
        or not is_overtaken(leader, move.priority, percent, options, by)
    })
    and (every at, own in options {
      tip.leaders.has(at)
        == (not own.has_blank() and not is_overtaken(own, move.priority, move.percent, options, by))
    })
}

spec fn is_nearer(percent: Percent, move: Move, by: Weights) -> Bool {
  is_that_way(Move { ..move, percent }, by)
    and if move.is_up { percent < move.percent } else { percent > move.percent }
}

// The priority has a tip for each way in which moving it could beat the leader.
spec fn covers(
  tips: [Tip],
  priority: Size,
  leader: Option,
  options: [Option],
  by: Weights,
) -> Bool {
  every move: Move {
    if move.priority == priority
        and is_that_way(move, by)
        and is_overtaken(leader, priority, move.percent, options, by) {
      any tip in tips {
        tip.move.priority == priority and tip.move.is_up == move.is_up
      }
    }
  }
}

spec fn is_smallest_first(tips: [Tip], by: Weights) -> Bool {
  every later in 0..tips.size {
    every earlier in 0..later {
      not exceeds(tips[earlier].move.size(by), tips[later].move.size(by), by)
    }
  }
}

fn all_tips(leader: Size, options: [Option], by: Weights) -> List<Tip> {
  proved require are_sized(options, by)
    and leader < options.size
    and not options[leader].has_blank()
  claim never panics
  claim terminates
  claim every tip in result { is_tip(tip, options[leader], options, by) }
  claim every priority in 0..by.parts.size {
    covers(result, priority, options[leader], options, by)
  }

  var tips = List<Tip>()
  for priority in 0..by.parts.size { tips.append(tips_for(priority, leader, options, by)) }
  tips
}

fn tips_for(priority: Size, leader: Size, options: [Option], by: Weights) -> List<Tip> {
  proved require are_sized(options, by)
    and leader < options.size
    and not options[leader].has_blank()
  proved require priority < by.parts.size
  claim never panics
  claim terminates
  claim result.size <= 2 and (every tip in result { is_tip(tip, options[leader], options, by) })
  claim covers(result, priority, options[leader], options, by)

  firsts = what_if.leaders(priority, options, by)
  is_lost = firsts.map(there => not there.has(leader))
  var tips = List<Tip>()
  if nearest(priority, true, is_lost, by) is some(move) {
    tips.push(Tip { move, leaders: firsts[move.percent] })
  }

  if nearest(priority, false, is_lost, by) is some(move) {
    tips.push(Tip { move, leaders: firsts[move.percent] })
  }

  tips
}

// `is_lost` says, for each percentage, whether the leader is beaten there.
fn nearest(priority: Size, is_up: Bool, is_lost: [Bool], by: Weights) -> Move? {
  proved require priority < by.parts.size and is_lost.size == 101
  claim never panics
  claim terminates
  claim if result is some(move) {
    move.priority == priority
      and move.is_up == is_up
      and is_that_way(move, by)
      and is_lost[move.percent]
      and every percent: Percent { not is_nearer(percent, move, by) or not is_lost[percent] }
  } else {
    every percent: Percent {
      not is_that_way(Move { priority, percent, is_up }, by) or not is_lost[percent]
    }
  }

  for step in 0..=100 {
    invariant every percent: Percent {
      if (if is_up { percent < step } else { percent > 100 - step }) {
        not is_that_way(Move { priority, percent, is_up }, by) or not is_lost[percent]
      }
    }

    move = Move { priority, percent: if is_up { step } else { 100 - step }, is_up }
    if is_that_way(move, by) and is_lost[move.percent] { return move }
  }

  none
}

// A priority's unrounded share, in percentage points.
pub fn share(priority: Size, by: Weights) -> Figure {
  require priority < by.parts.size
  claim never panics

  100 * by.parts[priority]
}

fn is_that_way(move: Move, by: Weights) -> Bool {
  (now, then) = (share(move.priority, by), move.percent * by.parts.sum())
  if move.is_up { then > now } else { then < now }
}

fn Move.size(self, by: Weights) -> Figure {
  (@percent * by.parts.sum() - share(@priority, by)).abs()
}

// The sort is stable, so equal moves stay in the order of their priorities.
fn smallest_first(tips: [Tip], by: Weights) -> List<Tip> {
  proved require every tip in tips { tip.move.priority < by.parts.size }
  claim never panics
  claim terminates
  claim is_permutation(result, tips) and is_smallest_first(result, by)

  sizes = tips.map(tip => tip.move.size(by))
  tips.sorted_by(tip => sizes.count(other => exceeds(tip.move.size(by), other, by)))
}
