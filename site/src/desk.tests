// What's saved, as several tabs share it.
import test_tabs { css, open_tab }
import ./steps { add_names, answer, set_up, start_three }

with test_tabs

test "a saved decision that can't be read is reported" {
  tab = open_tab("/")
  tab.store(:unsent, "decision", "nonsense")
  expect tab.has_text(css(".alert"), "can't be read")
}

test "two tabs keep each other's work" {
  first = set_up(["Cost"], [])
  second = open_tab("/")
  first.type("New priority", "Quality")
  add_names(second, "New priority", ["Speed"])
  expect first.is_disabled("Undo")
  first.click("Add priority")
  expect second.count(css(".names li")) == 3
}

test "two members answer at once in two tabs" {
  ann = start_three(members: ["Ann", "Bo"])
  bo = open_tab("/")
  for step in ["Weigh", "Answer as Bo", "Tilt toward Speed"] { bo.click(step) }
  answer(ann, [-5])
  bo.click("Save answer")
  expect ann.texts(css(".said")) == ["Cost matters 5× as much as Speed"]
  for step in ["Set up", "Remove Ann"] { ann.click(step) }
  expect bo.texts(css(".said")) == ["Speed matters 2× as much as Cost"]
}
