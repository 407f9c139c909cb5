// Ranks the options that have no blanks.
import ./scores { Option, Score }
import ./totals { Figure, exceeds, weighted }
import ./weights { Weights }

// `option` is where it comes in the order entered.
pub data Standing { key option: Size, total: Figure, place: Int }

pub fn are_sized(options: [Option], by: Weights) -> Bool {
  options.all(option => option.scores.size == by.parts.size)
}

pub fn rank(options: [Option], by: Weights) -> List<Standing> {
  require are_sized(options, by)
  claim never panics
  claim terminates

  // An option is ranked just if it has no blank, and its total comes from its own scores alone.
  claim every at, option in options {
    option.has_blank() or any standing in result { standing.option == at }
  }

  claim every standing in result {
    standing.option < options.size
      and not options[standing.option].has_blank()
      and standing.total == weighted(options[standing.option].filled(0), by)
  }

  // Its place is one more than the number that beat it.
  claim every standing in result {
    standing.place == 1 + result.count(other => exceeds(other.total, standing.total, by))
  }

  // Those that share a place are in the order entered.
  claim every later in 0..result.size {
    every earlier in 0..later {
      (result[earlier].place, result[earlier].option) < (result[later].place, result[later].option)
    }
  }

  // Scoring at least as well on every priority never puts an option below another.
  claim every a in result {
    every b in result {
      a.place <= b.place or not is_as_good(options[a.option].filled(0), options[b.option].filled(0))
    }
  }

  var scored = List<(Size, Figure)>()
  for at, option in options {
    if not option.has_blank() { scored.push((at, totals.total(option.filled(0), by))) }
  }

  placed = scored.map(((option, total)) => Standing {
    option,
    total,
    place: 1 + scored.count(other => exceeds(other.1, total, by)),
  })

  placed.sorted_by(standing => (standing.place, standing.option))
}

pub fn leaders(ranked: [Standing]) -> List<Size> {
  ranked.filter(standing => standing.place == 1).map(standing => standing.option)
}

spec fn is_as_good(a: [Score], b: [Score]) -> Bool {
  a.size == b.size and (every at in 0..a.size { a[at] >= b[at] })
}
