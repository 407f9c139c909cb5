import csv
import ./decision { Decision }
import ./samples { over }

test "names with commas, quotes or formulas don't shift the CSV file's columns" {
  var decided = Decision()
  for name in ["Rent, rates", `The "view"`, "=1+1"] { decided.add_priority(name) }
  for name in ["Not counted", "Lee, Jo", "@Bo"] { decided.add_member(name) }
  for answer in [over(0, 1, 2), over(1, 2, 3)] { decided.record(1, answer) }
  for answer in [over(0, 1, 1), over(2, 0, 3)] { decided.record(2, answer) }
  found = group.gather(decided) else panic("two members are counted")
  expect csv.rows(to_csv(decided.priorities, found), ',').map(line => line.join("|")) == [
    "Priority|Group %|Lee, Jo %|'@Bo %",
    "Rent, rates|40|60|20",
    "'=1+1|35|10|60",
    `The "view"|25|30|20`,
  ]
}
