import test_tabs { css }
import ../rules/samples { add_scored, transport }
import ../steps { add_names, choose, download, score, standings }

with test_tabs

test "a winner is named over two that share a place, and one that can't catch up" {
  var made = transport()
  made.remove_option(2)
  add_scored(edit made, "Truck", [90, 60, 30])
  add_scored(edit made, "Bus", [10, 10, none])
  tab = choose(made)
  expect tab.is_visible("Bike wins by 3.5")
  expect tab.has_text(
    css(".verdict"),
    "That's over the next ranked option, and none with a blank can catch up.",
  )
  expect standings(tab) == ["1 Bike 65.0", "2 Van 61.5", "2 Truck 61.5", "Bus 6.5 to 41.5"]
  expect tab.texts(css(".tips li")) == [
    "Cost up to 44%, from 40%: Van and Truck share the lead",
    "Quality down to 30%, from 35%: Van and Truck share the lead",
  ]
}

test "the file has the options in ranked order" {
  tab = choose()
  expect download(tab)[1..] == ["1,Bike,4,7,9,65.0", "2,Train,6,10,4,63.0", "3,Van,9,6,3,61.5"]
  expect tab.downloads()[0].text().lines()[0].ends_with("Place,Option,Cost,Speed,Quality,Total")
}

test "an unranked option comes last in the file, with no place or total" {
  tab = choose()
  score(tab, "Train", ["6", "10", ""])
  expect download(tab)[1..] == ["1,Bike,4,7,9,65.0", "2,Van,9,6,3,61.5", ",Train,6,10,,"]
}

test "a shared place is in the file, and a name can't run as a formula" {
  tab = choose()
  score(tab, "Van", ["7.5", "7", "5"])
  add_names(tab, "New option", ["=1+1"])
  expect download(tab)[1..]
    == ["1,Van,7.5,7,5,65.0", "1,Bike,4,7,9,65.0", "3,Train,6,10,4,63.0", ",'=1+1,,,,"]
}

test "without weights, the file has just the scores" {
  tab = choose()
  for step in ["Set up", "Remove Bo", "Remove Ann", "Choose"] { tab.click(step) }
  expect download(tab)[1..] == [",Van,9,6,3,", ",Bike,4,7,9,", ",Train,6,10,4,"]
}
