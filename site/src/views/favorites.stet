// The option that each member would choose by their own weights.
import extra/data_table
import ../rules/favorites
import ../rules/group { Group }
import ../rules/scores { Option }

pub view Favorites(options: List<Option>, found: Group) {
  live rows = favorites.rows(options, found)

  // A member's column is named by their place among the voices.
  live columns = [
    data_table.column("option", "Option", sortable: false, cell_class: "wrap"),
    data_table.column("firsts", "Comes first for", sortable: false),
  ]
    + List.filled_by(found.voices.size, at => {
      data_table.column("{at}", found.voices[at].member.name, numeric: true, has_data: false)
    })

  live table = data_table.table(@rows, row => row.option, @columns)

  if @rows.is_empty() { return }

  <section class="card screen favorites">
    <h2>"Each member's choice"</h2>
    <p class="muted">"The totals by each member's own weights, with their first place marked."</p>
    <data_table.Table table={@table} label="Each member's totals" class="pin-first">
      view cell(row, field) {
        if field.to_int() is some(voice) {
          vote = row.votes.get(voice) else return
          if vote.is_first { <mark>{vote.total}</mark> } else { <span>{vote.total}</span> }
        } else if field == "firsts" {
          "{row.firsts} of {row.votes.size.with_noun("member", "members")}"
        } else {
          <b>{row.option}</b>
        }
      }
    </data_table.Table>
  </section>
}
