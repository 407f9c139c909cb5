// Each member's weights side by side, and each member's circles.
import browser
import icons { Icon }
import extra/data_table
import ../rules/circles
import ../rules/decision { Member }
import ../rules/group { Group }
import ../rules/summary { Row }
import ../this_tab
import ./findings { CircleList }
import ./paper_table { Cell, PaperRow, PaperTable }

pub view MemberTable(names: List<Text>, found: Group) {
  live rows = summary.rows(names, found)

  // A member's column is named by their place among the voices.
  live columns = [data_table.column("priority", "Priority"), data_table.column("shared", "Group")]
    + List.filled_by(found.voices.size, at => {
      data_table.column("{at}", found.voices[at].member.name, numeric: true, has_data: false)
    })

  live table = data_table.table(@rows, row => row.priority, @columns)

  fn download() {
    Files.download(File([summary.to_csv(names, found)], "weights.csv"))
  }

  <section class="card screen">
    <header class="heading">
      <h2>"Member by member"</h2>
      <button on.click={download()}><Icon name={icons.download}/>"Download CSV"</button>
    </header>
    <data_table.Table table={@table} label="Each member's weights" class="screen-only">
      view cell(row, field) {
        if field.to_int() is some(voice) {
          if row.own.get(voice) is some(percent) { "{percent}%" }
        } else if field == "shared" {
          <b>"{row.shared}%"</b>
        } else {
          {row.priority}
        }
      }
    </data_table.Table>
    <PaperTable
      corner="Priority"
      headings={@columns[1..].map(column => column.label)}
      rows={@table.page.map(row => on_paper(row.record))}
    />
  </section>
}

fn on_paper(row: Row) -> PaperRow {
  own = row.own.map(percent => Cell { text: "{percent}%" })
  PaperRow { name: row.priority, cells: [Cell { text: "{row.shared}%", is_bold: true }] + own }
}

pub view MemberCircles(names: List<Text>, member: Member) {
  var is_open = false
  found = circles.find(names.size, member.answers)

  if found.is_empty() { return }

  <section class="card screen">
    <header class="heading">
      <h2>
        <button class="plain fold" aria-expanded={@is_open} on.click={@is_open = not @is_open}>
          <Icon name={if @is_open { icons.chevron_down } else { icons.chevron_right }}/>
          "{member.name} has {found.size.with_noun("circle", "circles")} of contradictory answers"
        </button>
      </h2>
      <button on.click={this_tab.hand_to(member.name)}>"Review as {member.name}"</button>
    </header>
    if @is_open {
      <CircleList names={names} answers={member.answers} found={found}/>
    }
  </section>
}
