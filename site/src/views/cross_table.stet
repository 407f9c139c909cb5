// A table with a name for each row, and a column for each member or priority. The screen and the
// paper are drawn from the same cells.
import fields
import extra/data_table
import ./paper_table { PaperTable }

// An unmarked cell is padded to line up with the marked ones. An editable one is plain on paper.
pub type Style = plain | bold | marked | unmarked | editable

pub data Cell { text: Text, style: Style = :plain }

// `id` stays with its row when the rows change order, and `cells` has one for each heading.
pub data Line { id: Int, name: Text, cells: List<Cell>, sort_key: Int = 0 }

// What the data table knows of the line at this position. It would be slow to sort the cells too.
data Entry { at: Size, id: Int, name: Text, sort_key: Int }
Entry is fields.Fields

// `corner` is the heading of the rows' names. If the table `is_sortable`, that sorts by them, and
// the next heading by `sort_key`. On screen, `name` draws a row's name, and `editor` draws an
// editable cell, from its row's id, its position among the headings and its text.
pub view CrossTable(
  label: Str,
  corner: Str,
  headings: List<Text>,
  lines: List<Line>,
  is_sortable: Bool = false,
  wraps_names: Bool = true,
  cards: Bool = true,
  name: view(Text) = view(text) { "{text}" },
  editor: view(Int, Int, Text) = view(_, _, _) {},
  ...div,
) {
  live name_column = data_table.column(
    "name",
    corner,
    sortable: is_sortable,
    cell_class: if wraps_names { "wrap" } else { none },
  )

  live cell_columns = List.filled_by(headings.size, at => {
    if at == 0 and is_sortable { return data_table.column("sort_key", headings[at]) }
    data_table.column("{at}", headings[at], numeric: true, has_data: false)
  })

  live entries = List.filled_by(lines.size, at => {
    Entry { at, id: lines[at].id, name: lines[at].name, sort_key: lines[at].sort_key }
  })

  live table = data_table.table(@entries, entry => "{entry.id}", [@name_column] + @cell_columns)

  <data_table.Table table={@table} label={label} cards={cards} class="screen-only" ...>
    view cell(entry, field) {
      if position_of(field) is some(column) {
        line = lines.get(entry.at) else return
        shown = line.cells.get(column) else return
        match shown.style {
          :plain => "{shown.text}"
          :bold => <b>{shown.text}</b>
          :marked => <mark>{shown.text}</mark>
          :unmarked => <span>{shown.text}</span>
          :editable => editor(line.id, column, shown.text)
        }
      } else {
        name(entry.name)
      }
    }
  </data_table.Table>
  // The paper has the rows in the order that's on screen. There are too few for a second page.
  <PaperTable corner={corner} headings={headings} lines={@table.positions.map(at => lines[at])}/>
}

// A data table knows a column by its field, which for these is its position, unless it sorts.
fn position_of(field: Str) -> Int? {
  if field == "sort_key" { 0 } else { field.to_int() }
}
