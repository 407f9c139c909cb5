// The changes to one weight that would put another option ahead.
import ../rules/scores { Option }
import ../rules/tipping { Tip }
import ../rules/totals
import ../rules/weights { Weights }
import ../rules/wording

pub view TippingPoints(names: List<Text>, options: List<Option>, by: Weights) {
  ranked = options.count(option => not option.has_blank())

  <section class="card screen tipping">
    <h2>"Tipping points"</h2>
    match tipping.find(options, by) {
      none if ranked < 2 => <p class="muted">
        "There are no tipping points until two options are ranked."
      </p>
      none => <p class="muted">"There are no tipping points while first place is shared."</p>
      some([]) => <p class="muted">"No change to one weight puts another option ahead."</p>
      some(tips) => {
        <p class="muted">
          "How far one weight has to move, while the others keep their proportions, "
          "to put another option ahead. The smallest move is first."
        </p>
        <ol class="tips">
          for at, tip in tips key at {
            <TipRow names={names} options={options} tip={tip} by={by}/>
          }
        </ol>
      }
    }
    if 2 <= ranked < options.size {
      <small class="muted">"Unranked options are left out."</small>
    }
  </section>
}

view TipRow(names: List<Text>, options: List<Option>, tip: Tip, by: Weights) {
  move = tip.move
  now = totals.write(tipping.share(move.priority, by), by)

  <li>
    <span class="swatch tone-{move.priority}"></span>
    <span class="move">
      <b>"{names[move.priority]} {if move.is_up { "up" } else { "down" }} to {move.percent}%"</b>
      <span class="muted">", from {now.strip_suffix(".0") else now}%: "</span>
      {wording.options(options, tip.leaders)}
      if tip.leaders.size == 1 { " leads" } else { " share the lead" }
    </span>
  </li>
}
