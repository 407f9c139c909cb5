// The percentages of the group and of each member, as a table.
import ./csv_file
import ./group { Group }
import ./rounding { heaviest_first, percentages }

// `own` has a percentage for each of the group's voices.
pub data Row { priority: Text, shared: Int, own: List<Int> }

pub fn rows(names: [Text], found: Group) -> List<Row> {
  require names.size == found.weights.parts.size
  claim never panics
  claim terminates

  // Each priority has one row, the heaviest first, and each figure is under the right name.
  claim result.size == names.size
  claim every at, priority in heaviest_first(found.weights) {
    is_row_for(priority, result[at], names, found)
  }

  // Every column totals 100.
  claim every row in result { row.own.size == found.voices.size }
  claim result.sum(row => row.shared) == 100
  claim every column in 0..found.voices.size {
    result.sum(row => row.own.get(column) else 0) == 100
  }

  shared = percentages(found.weights)
  columns = found.voices.map(voice => percentages(voice.weights))
  order = heaviest_first(found.weights)
  made = order.map(at => Row {
    priority: names[at],
    shared: shared[at],
    own: columns.map(column => column[at]),
  })

  prove every column in 0..found.voices.size {
    made.sum(row => row.own.get(column) else 0) == 100
  } by {
    order_keeps_total(columns[column], order)
    prove made.map(row => row.own.get(column) else 0)
      == order.map(at => columns[column].get(at) else 0)
  }

  made
}

proof fn order_keeps_total(figures: [Int], order: [Size]) {
  require is_permutation(order, range_list(0, figures.size))
  claim order.sum(at => figures.get(at) else 0) == figures.sum()
}

spec fn is_row_for(priority: Size, row: Row, names: [Text], found: Group) -> Bool {
  names.get(priority) == row.priority
    and percentages(found.weights).get(priority) == row.shared
    and (every column, voice in found.voices {
      percentages(voice.weights).get(priority) == row.own.get(column)
    })
}

// What the CSV file holds, before it's quoted: the headings, and then the same figures as the
// table.
fn cells(names: [Text], found: Group) -> List<List<Text>> {
  proved require names.size == found.weights.parts.size
  claim result.size == 1 + names.size
    and (every line in result { line.size == 2 + found.voices.size })
  claim every column, voice in found.voices { result[0][2 + column] == "{voice.member.name} %" }
  claim every at, row in rows(names, found) { reads_as(result[1 + at], row) }

  headings = ["Priority", "Group %"] + found.voices.map(voice => "{voice.member.name} %")
  [headings] + rows(names, found).map(row => row.cells())
}

fn Row.cells(self) -> List<Text> {
  claim reads_as(result, self)

  [@priority, "{@shared}"] + @own.map(percent => "{percent}")
}

spec fn reads_as(line: [Text], row: Row) -> Bool {
  line.size == 2 + row.own.size
    and line[0] == row.priority
    and parsed_int(line[1]) == row.shared
    and (every column, percent in row.own { parsed_int(line[2 + column]) == percent })
}

pub fn to_csv(names: [Text], found: Group) -> Text {
  require names.size == found.weights.parts.size
  claim never panics
  claim terminates

  csv_file.write(cells(names, found))
}
