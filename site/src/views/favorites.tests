import test_tabs { BrowserTab, css }
import ../rules/samples { over, transport }
import ../steps { choose, score }

with test_tabs

fn rows(tab: BrowserTab) -> List<Text> {
  tab.texts(css(".favorites td")).chunks(4).map(cells => cells.join(", "))
}

test "each counted member's own totals are shown, with their first place" {
  var made = transport()
  made.add_member("Cy")
  made.record(2, over(0, 1, 9))
  tab = choose(made)
  expect tab.texts(css(".favorites th")) == ["Option", "Comes first for", "Ann", "Bo"]
  expect rows(tab) == [
    "Bike, 1 of 2 members, 54.0, 76.0",
    "Train, 0 of 2 members, 70.0, 56.0",
    "Van, 1 of 2 members, 75.0, 48.0",
  ]
  expect tab.texts(css(".favorites mark")) == ["76.0", "75.0"]
}

test "a shared first place counts for each option, and an unranked one is left out" {
  tab = choose()
  score(tab, "Train", ["7.5", "7.5", "7.5"])
  score(tab, "Bike", [""])
  expect rows(tab) == ["Train, 2 of 2 members, 75.0, 75.0", "Van, 1 of 2 members, 75.0, 48.0"]
}
