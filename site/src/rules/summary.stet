// The percentages of the group and of each member, as a table.
import csv
import fields
import ./group { Group }

// `own` has a percentage for each of the group's voices.
pub data Row { priority: Text, shared: Int, own: List<Int> }
pub Row is fields.Fields

pub fn rows(names: [Text], found: Group) -> List<Row> {
  shared = found.weights.percentages()
  columns = found.voices.map(voice => voice.weights.percentages())
  found.weights.heaviest_first().map(at => Row {
    priority: names[at],
    shared: shared[at],
    own: columns.map(column => column[at]),
  })
}

pub fn to_csv(names: [Text], found: Group) -> Text {
  var sheet = csv.Writer.for_people(',')
  sheet.write_row(["Priority", "Group %"] + found.voices.map(voice => "{voice.member.name} %"))
  for row in rows(names, found) {
    sheet.write_row([row.priority, "{row.shared}"] + row.own.map(percent => "{percent}"))
  }

  // Excel needs the byte order mark to read the file as UTF-8.
  "\u{feff}{sheet.take_text()}"
}
