import test_tabs { BrowserTab, css }
import ../steps { add_names, bars, choose, rename, score, scores_of, standings, tied_options }

with test_tabs

fn headline(tab: BrowserTab) -> Text { tab.texts(css(".verdict h2")).join("") }

test "the options are ranked, with what each priority contributes" {
  tab = choose()
  expect standings(tab) == ["1 Bike 65.0", "2 Train 63.0", "3 Van 61.5"]
  expect headline(tab) == "Bike wins by 2.0"
  expect tab.texts(css(".parts li"))[..3] == ["Cost 16.0", "Speed 17.5", "Quality 31.5"]
  whole = tab.bounding_boxes(css(".track"))[0].width
  expect tab.bounding_boxes(css(".part"))[..3].map(box => (box.width / whole * 1000.0).round())
    == [160.0, 175.0, 315.0]
}

test "an option with a blank has a range, and holds up the winner while it could catch up" {
  tab = choose()
  score(tab, "Train", ["6", "10", ""])
  expect standings(tab) == ["1 Bike 65.0", "2 Van 61.5", "Train 49.0 to 84.0"]
  expect tab.is_visible("Unranked, with no score for Quality.")
  expect headline(tab) == "Bike is ahead so far"
  expect tab.has_text(css(".verdict"), "Train could still equal or beat first place.")
  score(tab, "Train", ["2.5", "8"])
  expect standings(tab)[2] == "Train 30.0 to 65.0" and headline(tab) == "Bike is ahead so far"
  score(tab, "Train", ["2"])
  expect standings(tab)[2] == "Train 28.0 to 63.0" and headline(tab) == "Bike wins by 3.5"
}

test "two totals can show the same, and one still win" {
  tab = choose()
  score(tab, "Van", ["9.6", "6", "3.4"])
  score(tab, "Bike", ["4", "7.1"])
  expect standings(tab) == ["1 Van 65.3", "2 Bike 65.3", "3 Train 63.0"]
  expect headline(tab) == "Van wins by less than 0.1"
}

test "a tie goes by the unrounded weights, and isn't declared while a blank could change it" {
  tab = tied_options()
  expect standings(tab) == ["1 Van 50.0", "1 Bike 50.0", "3 Train 40.0"]
  expect headline(tab) == "Van and Bike tie for first place"
  add_names(tab, "New option", ["Bus"])
  expect headline(tab) == "Van and Bike are ahead so far"
  tab.click("Results")
  expect bars(tab) == ["Cost 34%", "Speed 33%", "Quality 33%"]
}

test "with one ranked option there's no lead, and with none there's no leader" {
  tab = choose()
  for name in ["Van", "Train"] { tab.click("Remove {name}") }
  expect headline(tab) == "Bike wins"
  score(tab, "Bike", [""])
  expect headline(tab) == "No option is ranked yet" and standings(tab) == ["Bike 49.0 to 89.0"]
}

test "totals follow the priorities, and go when the weights do" {
  tab = choose()
  rename(tab, "Cost", "Price")
  for step in ["Remove Speed", "Choose"] { tab.click(step) }
  expect standings(tab) == ["1 Van 63.2", "2 Bike 62.3", "3 Train 51.1"]
  tab.click("Undo")
  expect standings(tab) == ["1 Bike 65.0", "2 Train 63.0", "3 Van 61.5"]
  tab.click("Set up")
  add_names(tab, "New priority", ["Safety"])
  tab.click("Choose")
  expect ["Van", "Bike", "Train"].map(name => scores_of(tab, name, priorities: [
    "Price", "Speed", "Quality", "Safety",
  ])) == ["9,6,3,", "4,7,9,", "6,10,4,"]
  expect standings(tab).is_empty() and tab.is_visible("No totals yet")
}
