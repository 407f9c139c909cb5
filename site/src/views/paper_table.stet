// A table as it's printed. Paper can't scroll sideways, so the columns go on in further blocks,
// each with the rows' names.
import ./cross_table { Line }

// A column is then wide enough for a word of 14 letters, on upright A4.
const columns_across = 5

// `corner` is the heading of the rows' names.
pub view PaperTable(corner: Str, headings: List<Text>, lines: List<Line>) {
  for block in 0..headings.size.ceil_div(columns_across) {
    first = block * columns_across
    last = min(first + columns_across, headings.size)
    <div
      class="block paper-only"
      style.--columns="{last - first}"
      style.--across="{columns_across}"
    >
      <table>
        <thead>
          <tr>
            <th scope="col">{corner}</th>
            for at, heading in headings[first..last] key at { <th scope="col">{heading}</th> }
          </tr>
        </thead>
        <tbody>
          for row, line in lines key row {
            <tr>
              <th scope="row">{line.name}</th>
              for at, cell in line.cells[first..last] key at {
                <td class.bold={cell.style == :bold} class.marked={cell.style == :marked}>
                  {cell.text}
                </td>
              }
            </tr>
          }
        </tbody>
      </table>
    </div>
  }
}
