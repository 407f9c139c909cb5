// The option that each member would choose by their own weights.
import extra/data_table
import ../rules/favorites { Row }
import ../rules/group { Group }
import ../rules/scores { Option }
import ./paper_table { Cell, PaperRow, PaperTable }

pub view Favorites(options: List<Option>, found: Group) {
  live rows = favorites.rows(options, found)

  // A member's column is named by their place among the voices.
  live columns = [
    data_table.column("option", "Option", sortable: false, cell_class: "wrap"),
    data_table.column("firsts", "Comes first for", sortable: false),
  ]
    + List.filled_by(found.voices.size, at => {
      data_table.column("{at}", found.voices[at].member.name, numeric: true, has_data: false)
    })

  live table = data_table.table(@rows, row => row.option, @columns)

  if @rows.is_empty() { return }

  <section class="card screen favorites">
    <h2>"Each member's choice"</h2>
    <p class="muted">"The totals by each member's own weights, with their first place marked."</p>
    <data_table.Table table={@table} label="Each member's totals" class="pin-first screen-only">
      view cell(row, field) {
        if field.to_int() is some(voice) {
          vote = row.votes.get(voice) else return
          if vote.is_first { <mark>{vote.total}</mark> } else { <span>{vote.total}</span> }
        } else if field == "firsts" {
          {firsts_of(row)}
        } else {
          <b>{row.option}</b>
        }
      }
    </data_table.Table>
    <PaperTable
      corner="Option"
      headings={@columns[1..].map(column => column.label)}
      rows={@rows.map(row => on_paper(row))}
    />
  </section>
}

fn firsts_of(row: Row) -> Text {
  "{row.firsts} of {row.votes.size.with_noun("member", "members")}"
}

fn on_paper(row: Row) -> PaperRow {
  totals = row.votes.map(vote => Cell { text: vote.total, is_marked: vote.is_first })
  PaperRow { name: row.option, cells: [Cell { text: firsts_of(row) }] + totals }
}
