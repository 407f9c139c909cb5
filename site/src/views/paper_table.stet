// A table as it's printed. Paper can't scroll sideways, so the columns go on in further blocks,
// each with the rows' names.

// A column is then wide enough for a word of 14 letters, on upright A4.
const columns_across = 5

pub data Cell { text: Text, is_bold: Bool = false, is_marked: Bool = false }

// `cells` has one for each heading.
pub data PaperRow { name: Text, cells: List<Cell> }

// `corner` is the heading of the rows' names.
pub view PaperTable(corner: Str, headings: List<Text>, rows: List<PaperRow>) {
  for block in 0..headings.size.ceil_div(columns_across) {
    first = block * columns_across
    last = min(first + columns_across, headings.size)
    <div
      class="block paper-only"
      style.--columns="{last - first}"
      style.--across="{columns_across}"
    >
      <table>
        <thead>
          <tr>
            <th scope="col">{corner}</th>
            for at, heading in headings[first..last] key at { <th scope="col">{heading}</th> }
          </tr>
        </thead>
        <tbody>
          for place, row in rows key place {
            <tr>
              <th scope="row">{row.name}</th>
              for at, cell in row.cells[first..last] key at {
                <td class.bold={cell.is_bold} class.marked={cell.is_marked}>{cell.text}</td>
              }
            </tr>
          }
        </tbody>
      </table>
    </div>
  }
}
