import test_tabs { css }
import ../steps { answer, ends, start_three }

with test_tabs

test "saving twice, by mouse or keyboard, answers one question" {
  tab = start_three()
  tab.click("Tilt toward Cost")
  tab.double_click("Save answer")
  expect ends(tab) == ["Cost", "Quality"]
  tab.focus("Tilt")
  for key in ["right", "enter", "enter"] { tab.press(key) }
  expect tab.texts(css(".seats small")) == ["2/3"]
  expect ends(tab) == ["Speed", "Quality"] and tab.is_focused("Tilt")
}

test "a tilt that wasn't saved doesn't pass to the next member" {
  tab = start_three(members: ["Ann", "Bo"])
  tab.click("Tilt toward Cost")
  tab.click("Answer as Bo")
  expect tab.value("Tilt") == "0" and tab.is_disabled("Save answer")
}

test "a skipped pair can be answered later" {
  tab = start_three()
  tab.click("Skip")
  answer(tab, [2, 2])
  expect tab.is_visible("You skipped 1 pair.")
  tab.click("Go back to what I skipped")
  expect ends(tab) == ["Cost", "Speed"]
}

test "the worst offender is asked again, and mending it ends the questions" {
  tab = start_three()
  answer(tab, [-3, 2, -3])
  expect ends(tab) == ["Cost", "Quality"]
  expect tab.texts(css(".reminder strong"))
    == ["Quality matters 2× as much as Cost", "Cost matters 9× as much as Quality"]
  expect tab.is_visible("Ann · a second look")
  answer(tab, [-9])
  expect tab.is_visible("Thank you, Ann")
}

test "a double click keeps one answer, and not the next too" {
  tab = start_three()
  answer(tab, [-3, 2, -4])
  tab.double_click("Keep my answer")
  expect ends(tab) == ["Cost", "Speed"]
}

test "an answer that Undo brings back is asked again, though its pair was skipped" {
  tab = start_three()
  answer(tab, [-3, 2, -3])
  for step in ["Forget: Quality matters 2× as much as Cost", "Skip", "Undo"] { tab.click(step) }
  expect ends(tab) == ["Cost", "Quality"] and tab.is_visible("Are you sure about this one?")
}

test "saving a changed answer twice doesn't settle the doubt that it raises" {
  tab = start_three()
  answer(tab, [-3, -9, -3])
  tab.click("Change: Cost matters 9× as much as Quality")
  tab.type("Tilt", "1")
  tab.focus("Tilt")
  for key in ["enter", "enter"] { tab.press(key) }
  expect ends(tab) == ["Cost", "Quality"] and tab.is_visible("Are you sure about this one?")
}

test "a circle that's made on the last second look is asked about" {
  tab = start_three()
  answer(tab, [1, -9, -2])
  for _ in 0..2 { tab.click("Keep my answer") }
  answer(tab, [2])
  expect tab.is_visible("1 circle") and ends(tab) == ["Cost", "Speed"]
}

test "a second look that makes an answer the worst offender doesn't settle it" {
  tab = start_three()
  answer(tab, [-4, -2, -3])
  tab.type("Tilt", "1")
  tab.focus("Tilt")
  for key in ["enter", "enter"] { tab.press(key) }
  expect tab.is_visible("1 circle") and ends(tab) == ["Cost", "Quality"]
}
