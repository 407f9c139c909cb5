// Writes the weights' CSV file and the options'.
import csv

pub fn write(lines: [List<Text>]) -> Text {
  var writer = csv.Writer.for_people(',')
  for line in lines { writer.write_row(line) }

  // Excel needs the byte order mark to read the file as UTF-8.
  "\u{feff}{writer.take_text()}"
}
