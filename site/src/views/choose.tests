import test_tabs
import ../steps { add_names, choose, download, score }

with test_tabs

test "the file has the options in ranked order" {
  tab = choose()
  expect download(tab)[1..] == ["1,Bike,4,7,9,65.0", "2,Train,6,10,4,63.0", "3,Van,9,6,3,61.5"]
  expect tab.downloads()[0].text().lines()[0].ends_with("Place,Option,Cost,Speed,Quality,Total")
}

test "an unranked option comes last in the file, with no place or total" {
  tab = choose()
  score(tab, "Train", ["6", "10", ""])
  expect download(tab)[1..] == ["1,Bike,4,7,9,65.0", "2,Van,9,6,3,61.5", ",Train,6,10,,"]
}

test "a shared place is in the file, and a name can't run as a formula" {
  tab = choose()
  score(tab, "Van", ["7.5", "7", "5"])
  add_names(tab, "New option", ["=1+1"])
  expect download(tab)[1..]
    == ["1,Van,7.5,7,5,65.0", "1,Bike,4,7,9,65.0", "3,Train,6,10,4,63.0", ",'=1+1,,,,"]
}

test "without weights, the file has just the scores" {
  tab = choose()
  for step in ["Set up", "Remove Bo", "Remove Ann", "Choose"] { tab.click(step) }
  expect download(tab)[1..] == [",Van,9,6,3,", ",Bike,4,7,9,", ",Train,6,10,4,"]
}
