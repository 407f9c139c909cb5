// Ranks the options that have no blanks.
import ./scores { Option, Score }
import ./totals { Figure, exceeds, is_as_good, weighted }
import ./weights { Weights }

// `option` is where it comes in the order entered.
pub data Standing { key option: Size, total: Figure, place: Int }

pub fn are_sized(options: [Option], by: Weights) -> Bool {
  options.all(option => option.scores.size == by.parts.size)
}

pub fn rank(options: [Option], by: Weights) -> List<Standing> {
  require are_sized(options, by)
  claim never panics
  claim terminates

  // An option is ranked just if it has no blank, and its total comes from its own scores alone.
  claim every at, option in options {
    option.has_blank() or any standing in result { standing.option == at }
  }

  claim every standing in result {
    standing.option < options.size
      and not options[standing.option].has_blank()
      and standing.total == weighted(options[standing.option].filled(0), by)
  }

  // Its place is one more than the number that beat it.
  claim every standing in result {
    standing.place == 1 + result.count(other => exceeds(other.total, standing.total, by))
  }

  // Those that share a place are in the order entered.
  claim every later in 0..result.size {
    every earlier in 0..later {
      (result[earlier].place, result[earlier].option) < (result[later].place, result[later].option)
    }
  }

  // Scoring at least as well on every priority never puts an option below another.
  claim every a in result {
    every b in result {
      a.place <= b.place or not is_as_good(options[a.option].filled(0), options[b.option].filled(0))
    }
  }

  ranked = in_places(complete_totals(options, by), by)
  prove every a in ranked {
    every b in ranked {
      a.total >= b.total or not is_as_good(options[a.option].filled(0), options[b.option].filled(0))
    }
  } by {
    totals.better_totals_more(options[a.option].filled(0), options[b.option].filled(0), by)
  }

  ranked
}

data Entry { option: Size, total: Figure }

fn complete_totals(options: [Option], by: Weights) -> List<Entry> {
  proved require are_sized(options, by)
  claim never panics
  claim terminates
  claim result.size <= options.size and are_in_order(result)
  claim every at, option in options {
    option.has_blank() or any entry in result { entry.option == at }
  }

  claim every entry in result {
    entry.option < options.size
      and not options[entry.option].has_blank()
      and entry.total == weighted(options[entry.option].filled(0), by)
  }

  var found = List<Entry>()
  for at, option in options {
    invariant found.size <= at and (every entry in found { entry.option < at })

    if option.has_blank() { continue }
    found.push(Entry { option: at, total: totals.total(option.filled(0), by) })
  }

  found
}

spec fn are_in_order(entries: [Entry]) -> Bool {
  every later in 0..entries.size {
    every earlier in 0..later { entries[earlier].option < entries[later].option }
  }
}

fn in_places(entries: [Entry], by: Weights) -> List<Standing> {
  proved require are_in_order(entries)
  claim never panics
  claim terminates
  claim every entry in entries {
    any standing in result { standing.option == entry.option }
  }

  claim every standing in result {
    any entry in entries {
      entry.option == standing.option and entry.total == standing.total
    }
  }

  claim every standing in result {
    standing.place == 1 + result.count(other => exceeds(other.total, standing.total, by))
  }

  claim every later in 0..result.size {
    every earlier in 0..later {
      (result[earlier].place, result[earlier].option) < (result[later].place, result[later].option)
    }
  }

  claim every a in result {
    every b in result { a.total < b.total or a.place <= b.place }
  }

  placed = entries.map(entry => Standing {
    option: entry.option,
    total: entry.total,
    place: 1 + entries.count(other => exceeds(other.total, entry.total, by)),
  })

  placed.sorted_by(standing => (standing.place, standing.option))
}

pub fn leaders(ranked: [Standing]) -> List<Size> {
  ranked.filter(standing => standing.place == 1).map(standing => standing.option)
}
