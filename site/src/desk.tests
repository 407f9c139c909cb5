import test_tabs { css }
import ./steps { answer, start_three }

with test_tabs

test "Undo and Redo stop at another member's answer" {
  tab = start_three(members: ["Ann", "Bo"])
  answer(tab, [-2, -6, -3])
  tab.click("Hand over to Bo")
  expect tab.is_disabled("Undo")
  answer(tab, [1])
  tab.click("Undo")
  expect tab.is_disabled("Undo") and tab.is_enabled("Redo")
  expect tab.texts(css(".seats small")) == ["3/3", "0/3"]
  tab.click("Answer as Ann")
  expect tab.is_disabled("Redo")
  tab.click("Undo")
  expect tab.texts(css(".said"))
    == ["Cost matters 2× as much as Speed", "Cost matters 6× as much as Quality"]
}
