import test_tabs { css, open_tab }
import ../steps { add_names, choose, score, scores_of, set_up }

with test_tabs

test "options can be scored before there are members or weights, and are saved" {
  tab = set_up(["Cost", "Speed", "Quality"], [])
  tab.click("Choose")
  add_names(tab, "New option", ["Van", "Bike"])
  score(tab, "Bike", ["4", "7.5"])
  tab.reload()
  expect scores_of(tab, "Van") == ",," and scores_of(tab, "Bike") == "4,7.5,"
}

test "a bad score is refused with the reason, and the old one stays" {
  tab = choose()
  (typed, reason) = each(
    ("11", "has to be from 0 to 10"),
    ("-1", "has to be from 0 to 10"),
    ("7.25", "can have one decimal at most"),
    ("good", "has to be a number, such as 7 or 7.5"),
  )
  tab.type("Van: Cost", typed)
  key = each("enter", "tab")
  tab.press(key)
  expect tab.is_visible("A score {reason}. Van's Cost is unchanged.")
  expect tab.value("Van: Cost") == "9" and tab.is_focused("Van: Cost") == (key == "enter")
}

test "an option's name is refused if it's taken, or would be the thirteenth" {
  tab = choose()
  add_names(tab, "New option", ["van"])
  expect tab.is_visible("That name is already on the list.")
  for number in 4..=13 { add_names(tab, "New option", ["{number}"]) }
  expect tab.is_visible("There's room for 12 options at most.")
  expect tab.count(css(".scores tbody tr")) == 12
}

test "scores are typed one after another, each in place of the last" {
  tab = choose()
  tab.focus("Van: Speed")
  for key in ["1", "enter", "2", "enter", "3", "down", "4", "tab", "5", "up", "6", "escape"] {
    tab.press(key)
  }

  expect tab.is_focused("Bike: Speed")
  tab.click("Set up")
  tab.click("Choose")
  expect ["Van", "Bike", "Train"].map(name => scores_of(tab, name)) == ["9,1,2", "3,7,9", "4,5,4"]
}

test "after a refusal, Escape or the last score, typing starts afresh" {
  tab = choose()
  (typed, key) = each(("11", "enter"), ("1", "escape"), ("1", "enter"))
  tab.type("Train: Quality", typed)
  for next in [key, "7", "enter"] { tab.press(next) }
  expect scores_of(tab, "Train") == "6,10,7"
}

test "a score that's being typed stays with its option and priority, whatever another tab removes" {
  tab = choose()
  other = open_tab("/")
  removed = each("Cost", "Speed", "Quality", "Van", "Bike", "Train")
  if ["Van", "Bike", "Train"].has(removed) { other.click("Choose") }
  tab.type("Bike: Speed", "1")
  other.click("Remove {removed}")
  tab.press("enter")
  other.click("Choose")
  for (option, row) in [("Van", [9, 6, 3]), ("Bike", [4, 1, 9]), ("Train", [6, 10, 4])] {
    for at, priority in ["Cost", "Speed", "Quality"] {
      if option == removed or priority == removed { continue }
      expect other.value("{option}: {priority}") == "{row[at]}"
    }
  }
}
