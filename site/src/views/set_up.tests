import test_tabs { css, open_tab }
import ../steps { rename, set_up }

with test_tabs

test "names are kept after a reload" {
  tab = set_up(["Cost", "Speed"], ["Ann"])
  tab.type("What are you deciding?", "A new van")
  rename(tab, "Speed", "Pace")
  tab.reload()
  tab.click("Set up")
  expect tab.value("What are you deciding?") == "A new van"
  expect tab.value("Rename Pace") == "Pace" and tab.value("Rename Ann") == "Ann"
}

test "a name that's refused stays in the field, with the reason" {
  tab = set_up(["Cost", "cost"], [])
  expect tab.is_visible("That name is already on the list.")
  expect tab.value("New priority") == "cost"
  expect tab.count(css(".names li")) == 1
}

test "a name that's wiped out comes back" {
  tab = set_up(["Cost"], [])
  rename(tab, "Cost", " ")
  expect tab.is_visible("A name can't be blank.")
  expect tab.value("Rename Cost") == "Cost"
}

test "a member can't be renamed to another's name" {
  tab = set_up([], ["Ann", "Bo"])
  rename(tab, "Ann", "bo")
  expect tab.is_visible("That name is already on the list.")
  expect tab.value("Rename Ann") == "Ann"
}

test "starting adds the names that were typed and not yet added" {
  tab = set_up(["Cost"], [])
  tab.click("Start weighing")
  expect tab.texts(css("footer .danger")) == ["Add at least two priorities and one member."]
  tab.type("New priority", "Speed")
  tab.type("New member", "Ann")
  tab.click("Start weighing")
  expect tab.is_visible("Tilt toward Speed") and tab.is_visible("Answer as Ann")
}

test "a rename stays with its priority when another tab removes an earlier one" {
  tab = set_up(["Cost", "Speed", "Quality"], [])
  other = open_tab("/")
  tab.type("Rename Speed", "Pace")
  other.click("Remove Cost")
  tab.press("enter")
  expect tab.value("Rename Pace") == "Pace" and tab.value("Rename Quality") == "Quality"
}

test "a rename changes only the name that was typed over, whichever one goes meanwhile" {
  names: List<Str> = ["One", "Two", "Three"]
  tab = if each(true, false) { set_up(names, []) } else { set_up([], names) }
  other = open_tab("/")
  (renamed, removed) = (names[each(0..3)], names[each(0..3)])
  tab.type("Rename {renamed}", "New")
  other.click("Remove {removed}")
  tab.press("enter")
  for name in names {
    if name != renamed {
      expect other.is_visible("Remove {name}") == (name != removed)
    }
  }
}

test "a name that's typed and not yet added is still there after a look at another stage" {
  tab = set_up(["Cost", "Speed"], ["Ann"])
  field = each("New priority", "New member")
  tab.type(field, "Robin")
  for stage in [each("Weigh", "Results"), "Set up"] { tab.click(stage) }
  expect tab.value(field) == "Robin"
}
