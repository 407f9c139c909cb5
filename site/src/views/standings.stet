// The winner, and each option's total or the range that it could have.
import ../rules/ranking { Standing }
import ../rules/scores { Option }
import ../rules/totals { Figure }
import ../rules/verdict { Range }
import ../rules/weights { Weights }
import ../rules/wording

pub view Standings(names: List<Text>, options: List<Option>, by: Weights) {
  ranked = ranking.rank(options, by)
  (headline, detail) = announce(options, ranked, by)

  <section class="card screen">
    <div class="verdict" role="status">
      <h2>{headline}</h2>
      <p class="muted">{detail}</p>
    </div>
    <ol class="standings">
      for standing in ranked {
        <RankedRow names={names} option={options[standing.option]} standing={standing} by={by}/>
      }
      for range in verdict.ranges(options, by) {
        <UnrankedRow names={names} option={options[range.option]} range={range} by={by}/>
      }
    </ol>
  </section>
}

fn announce(options: [Option], ranked: [Standing], by: Weights) -> (Text, Text) {
  basis = "Totals are out of 100, by the group's weights."
  match verdict.decide(options, by) {
    :nothing_ranked => ("No option is ranked yet", "An option is ranked once it has no blanks.")
    :ahead_so_far(leaders, rivals) => (
      "{wording.options(options, leaders)} {if leaders.size == 1 { "is" } else { "are" }} ahead so far",
      "{wording.options(options, rivals)} could still equal or beat first place. {basis}",
    )
    :tie(leaders) => ("{wording.options(options, leaders)} tie for first place", basis)
    :winner(at) => {
      name = options[at].name
      lead =
        verdict.lead(ranked, by) else return ("{name} wins", "It's the only ranked option. {basis}")
      scope = if ranked.size < options.size {
        "That's over the next ranked option, and none with a blank can catch up. "
      } else {
        ""
      }

      ("{name} wins by {lead}", "{scope}{basis}")
    }
  }
}

view RankedRow(names: List<Text>, option: Option, standing: Standing, by: Weights) {
  parts = totals.contributions(option.filled(0), by)

  <li class="ranked">
    <header>
      <span class="place" class.first={standing.place == 1}>"{standing.place}"</span>
      " "
      <h3>{option.name}</h3>
      " "
      <b>{totals.write(standing.total, by)}</b>
    </header>
    <div class="track" aria-hidden="true">
      for at, part in parts key at {
        <div
          class="part tone-{at}"
          style.width="{points(part, by)}%"
          data-tip="{names[at]} {totals.write(part, by)}"
        ></div>
      }
    </div>
    <ul class="parts">
      for at, part in parts key at {
        <li><span class="swatch tone-{at}"></span>"{names[at]} {totals.write(part, by)}"</li>
      }
    </ul>
  </li>
}

view UnrankedRow(names: List<Text>, option: Option, range: Range, by: Weights) {
  blanks = List.filled_by(names.size, at => at).filter(at => option.scores[at] is none)

  <li class="unranked">
    <header>
      <h3>{option.name}</h3>
      " "
      <b>"{totals.write(range.least, by)} to {totals.write(range.most, by)}"</b>
    </header>
    <div class="track" aria-hidden="true">
      <div class="sure" style.width="{points(range.least, by)}%"></div>
      <div class="possible" style.width="{points(range.most - range.least, by)}%"></div>
    </div>
    <small class="muted">
      "Unranked, with no score for {wording.list(blanks.map(at => names[at]))}."
    </small>
  </li>
}

fn points(figure: Figure, by: Weights) -> F64 { F64(figure) / F64(by.parts.sum()) }
