// Says whether there's a winner yet.
import ./equality { is_more }
import ./ranking { Standing, are_sized, rank }
import ./scores { Option, Score, top_score }
import ./totals { Figure, exceeds, weighted }
import ./weights { Weights }

// An option with a blank, and the least and the most that it could total.
pub data Range { key option: Size, least: Figure, most: Figure }

// Each number is an option's, in the order entered. `rivals` are the options with blanks that could
// still equal or beat the leaders.
pub type Verdict =
  | nothing_ranked
  | ahead_so_far(leaders: List<Size>, rivals: List<Size>)
  | tie(leaders: List<Size>)
  | winner(option: Size)

pub fn ranges(options: [Option], by: Weights) -> List<Range> {
  require are_sized(options, by)
  claim never panics
  claim terminates
  claim every at, option in options {
    not option.has_blank() or any range in result { range.option == at }
  }

  claim every range in result {
    range.option < options.size
      and options[range.option].has_blank()
      and range.least == weighted(options[range.option].filled(0), by)
      and range.most == weighted(options[range.option].filled(100), by)
  }

  var found = List<Range>()
  for at, option in options {
    if not option.has_blank() { continue }
    least = totals.total(option.filled(0), by)
    found.push(Range { option: at, least, most: totals.total(option.filled(top_score), by) })
  }

  found
}

// One way to fill in an option's blanks.
spec fn completes(row: [Score], option: Option) -> Bool {
  row.size == option.scores.size
    and every at, score in option.scores { score is none or score == row[at] }
}

pub proof fn stays_in_range(option: Option, row: [Score], by: Weights) {
  require option.scores.size == by.parts.size and completes(row, option)
  claim weighted(option.filled(0), by) <= weighted(row, by) <= weighted(option.filled(100), by)
}

pub fn decide(options: [Option], by: Weights) -> Verdict {
  require are_sized(options, by)
  claim never panics
  claim terminates
  claim (result is :nothing_ranked) == options.all(option => option.has_blank())

  // The winner is the option that beats every other, even with tens in all of their blanks.
  claim if result is :winner(at) { at < options.size and is_safe(at, options, by) }
  claim every at in 0..options.size { result == :winner(at) or not is_safe(at, options, by) }

  // Nor is a tie declared while an option with a blank could join it.
  claim if result is :tie(_) {
    every option in options {
      not option.has_blank() or is_out_of_reach(option, options, by)
    }
  }

  ranked = rank(options, by)
  if ranked.is_empty() { return :nothing_ranked }
  leaders = ranking.leaders(ranked)
  rivals = rivals_of(ranked, ranges(options, by), by)
  prove every option in options {
    option.has_blank() or weighted(option.filled(100), by) == weighted(option.filled(0), by)
  } by {
    prove option.has_blank() or option.filled(100) == option.filled(0)
  }

  if not rivals.is_empty() { return :ahead_so_far(leaders, rivals) }
  prove every own in ranked {
    every other in ranked {
      other.option == own.option
        or not is_safe(own.option, options, by)
        or is_more(own.total, other.total, by)
    }
  }

  only = ranked.first_where(own => is_clear(own, ranked, by)) else return :tie(leaders)
  prove every at, other in options {
    at == only.option or beats(options[only.option].filled(0), other.filled(100), by)
  }

  :winner(only.option)
}

fn rivals_of(ranked: [Standing], unranked: [Range], by: Weights) -> List<Size> {
  claim result.is_empty() == every range in unranked {
    any standing in ranked { exceeds(standing.total, range.most, by) }
  }

  unranked
    .filter(range => not ranked.any(standing => exceeds(standing.total, range.most, by)))
    .map(range => range.option)
}

fn is_clear(own: Standing, ranked: [Standing], by: Weights) -> Bool {
  ranked.all(other => other.option == own.option or exceeds(own.total, other.total, by))
}

spec fn is_out_of_reach(option: Option, options: [Option], by: Weights) -> Bool {
  any other in options {
    not other.has_blank() and beats(other.filled(0), option.filled(100), by)
  }
}

spec fn is_safe(leader: Size, options: [Option], by: Weights) -> Bool {
  not options[leader].has_blank() and every at, other in options {
    at == leader or beats(options[leader].filled(0), other.filled(100), by)
  }
}

spec fn beats(a: [Score], b: [Score], by: Weights) -> Bool {
  is_more(weighted(a, by), weighted(b, by), by)
}

// However the blanks are filled in, no other option equals or beats one that's called the winner.
pub proof fn winner_is_safe(options: [Option], by: Weights, other: Size, row: [Score]) {
  require are_sized(options, by) and other < options.size and completes(row, options[other])
  claim if decide(options, by) is :winner(leader) and leader != other {
    beats(options[leader].filled(0), row, by)
  }

  stays_in_range(options[other], row, by)
}

// How far the highest total is above the next, if there are two.
pub fn lead(ranked: [Standing], by: Weights) -> Text? {
  claim never panics
  claim terminates

  [first, second, ..] = ranked.sorted_by(standing => -standing.total) else return none
  gap = first.total - second.total
  if totals.is_under_a_tenth(gap, by) { "less than 0.1" } else { totals.write(gap, by) }
}
