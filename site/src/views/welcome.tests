import test_tabs { css, open_tab }
import ../rules/example
import ../rules/samples { transport }
import ../steps { answer, copied_address, link_to, set_up, standings, start_three }

with test_tabs

test "the example has a circle to look at, and can be left without a question" {
  tab = open_tab("/")
  tab.click("See a finished example")
  tab.click("Amara has 1 circle of contradictory answers")
  expect tab.texts(css(".circles p")) == ["Rent over Commute, over Space, over Rent"]
  tab.click("Start your own")
  expect tab.is_visible("New priority") and tab.count(css(".names li")) == 0
}

test "someone's own work is only replaced if they agree, and can be had back" {
  tab = set_up(["Price"], [])
  tab.click("See a finished example")
  tab.click("Cancel")
  expect tab.is_visible("Remove Price")
  tab.click("Start a new decision")
  tab.click("Replace")
  expect not tab.is_visible("Remove Price")
  tab.click("Undo")
  expect tab.is_visible("Remove Price")
}

test "the example has three scored options" {
  tab = open_tab("/")
  for step in ["See a finished example", "Choose"] { tab.click(step) }
  expect standings(tab) == ["1 Old Mill 67.5", "2 Riverside 65.7", "3 Station Square 64.2"]
}

test "the example as it was before it had options is still the example" {
  var earlier = example.office()
  for _ in 0..3 { earlier.remove_option(0) }
  tab = open_tab(link_to(earlier))
  tab.click("Start your own")
  expect tab.is_visible("New priority")
}

test "a decision that the example replaces can be had back from the link in the warning" {
  tab = start_three(members: ["Ann", "Bo"])
  answer(tab, [-2, -6, -3])
  for step in ["Set up", "See a finished example"] { tab.click(step) }
  expect tab.has_text(css("dialog"), "may be gone for good")
  for step in ["Copy link", "Replace"] { tab.click(step) }
  kept = copied_address(tab)
  other = open_tab(link_to(transport().only("Bo")))
  expect tab.is_disabled("Undo")
  other.visit(kept)
  other.click("Replace my decision")
  expect other.texts(css("thead th")) == ["Priority", "Group", "Ann"]
  expect other.is_visible("Exactly 6 : 3 : 1 before rounding.")
}
