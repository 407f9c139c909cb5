// The options, with their places, scores and totals, as a CSV file.
import ./csv_file
import ./ranking { are_sized, rank }
import ./scores { Option }
import ./totals
import ./weights { Weights }

// What the file holds, before it's quoted. Without weights, no option is ranked.
fn cells(names: [Text], options: [Option], by: Weights?) -> List<List<Text>> {
  proved require by is none or (by is some(found) and are_sized(options, found))

  var lines: List<List<Text>> = [["Place", "Option"] + names + ["Total"]]
  if by is some(found) {
    for standing in rank(options, found) {
      total = totals.write(standing.total, found)
      lines.push(line_for(options[standing.option], "{standing.place}", total))
    }
  }

  for option in options {
    if by is none or option.has_blank() { lines.push(line_for(option, "", "")) }
  }

  lines
}

fn line_for(option: Option, place: Text, total: Text) -> List<Text> {
  [place, option.name] + option.scores.map(score => scores.write(score)) + [total]
}

pub fn write(names: [Text], options: [Option], by: Weights?) -> Text {
  require by is none or (by is some(found) and are_sized(options, found))
  claim never panics
  claim terminates

  csv_file.write(cells(names, options, by))
}
