// The option that each member would choose by their own weights.
import ../rules/favorites { Row }
import ../rules/group { Group }
import ../rules/scores { Option }
import ./cross_table { Cell, CrossTable, Line }

pub view Favorites(options: List<Option>, found: Group) {
  live lines = favorites.rows(options, found).map(row => line_for(row, options))
  live headings = ["Comes first for"] + found.voices.map(voice => voice.member.name)

  if @lines.is_empty() { return }

  <section class="card screen favorites">
    <h2>"Each member's choice"</h2>
    <p class="muted">"The totals by each member's own weights, with their first place marked."</p>
    <CrossTable
      label="Each member's totals"
      corner="Option"
      headings={@headings}
      lines={@lines}
      class="pin-first"
    >
      view name(option) { <b>{option}</b> }
    </CrossTable>
  </section>
}

fn line_for(row: Row, options: [Option]) -> Line {
  id = options.find_where(option => option.name == row.option) else panic("a row is an option's")
  firsts = Cell { text: "{row.firsts} of {row.votes.size.with_noun("member", "members")}" }
  totals = row.votes.map(vote => {
    Cell { text: vote.total, style: if vote.is_first { :marked } else { :unmarked } }
  })

  Line { id, name: row.option, cells: [firsts] + totals }
}
