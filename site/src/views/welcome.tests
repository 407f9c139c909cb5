import test_tabs { css, open_tab }
import ../rules/example
import ../steps { link_to, standings }

with test_tabs

test "the example has a circle to look at, and can be left without a question" {
  tab = open_tab("/")
  tab.click("See a finished example")
  tab.click("Amara has 1 circle of contradictory answers")
  expect tab.texts(css(".circles p")) == ["Rent over Commute, over Space, over Rent"]
  tab.click("Start your own")
  expect tab.is_visible("New priority") and tab.count(css(".names li")) == 0
}

test "the example has three scored options" {
  tab = open_tab("/")
  for step in ["See a finished example", "Choose"] { tab.click(step) }
  expect standings(tab) == ["1 Old Mill 67.5", "2 Riverside 65.7", "3 Station Square 64.2"]
}

test "the example as it was before it had options is still the example" {
  var earlier = example.office()
  for _ in 0..3 { earlier.remove_option(0) }
  tab = open_tab(link_to(earlier))
  tab.click("Start your own")
  expect tab.is_visible("New priority")
}
