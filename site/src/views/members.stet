// Each member's weights side by side, and each member's circles.
import browser
import icons { Icon }
import ../rules/circles
import ../rules/decision { Member }
import ../rules/group { Group }
import ../rules/summary { Row }
import ../this_tab
import ./cross_table { Cell, CrossTable, Line }
import ./findings { CircleList }

pub view MemberTable(names: List<Text>, found: Group) {
  live lines = summary.rows(names, found).map(row => line_for(row, names))
  live headings = ["Group"] + found.voices.map(voice => voice.member.name)

  fn download() {
    Files.download(File([summary.to_csv(names, found)], "weights.csv"))
  }

  <section class="card screen">
    <header class="heading">
      <h2>"Member by member"</h2>
      <button on.click={download()}><Icon name={icons.download}/>"Download CSV"</button>
    </header>
    <CrossTable
      label="Each member's weights"
      corner="Priority"
      headings={@headings}
      lines={@lines}
      is_sortable={true}
      wraps_names={false}
    />
  </section>
}

fn line_for(row: Row, names: [Text]) -> Line {
  id = names.find(row.priority) else panic("a row is a priority's")
  shared = Cell { text: "{row.shared}%", style: :bold }
  own = row.own.map(percent => Cell { text: "{percent}%" })
  Line { id, name: row.priority, cells: [shared] + own, sort_key: row.shared }
}

pub view MemberCircles(names: List<Text>, member: Member) {
  var is_open = false
  found = circles.find(names.size, member.answers)

  if found.is_empty() { return }

  <section class="card screen">
    <header class="heading">
      <h2>
        <button class="plain fold" aria-expanded={@is_open} on.click={@is_open = not @is_open}>
          <Icon name={if @is_open { icons.chevron_down } else { icons.chevron_right }}/>
          "{member.name} has {found.size.with_noun("circle", "circles")} of contradictory answers"
        </button>
      </h2>
      <button on.click={this_tab.hand_to(member.name)}>"Review as {member.name}"</button>
    </header>
    if @is_open {
      <CircleList names={names} answers={member.answers} found={found}/>
    }
  </section>
}
