import test_tabs { css, open_tab }
import ../steps { set_up }

with test_tabs

test "the example has a circle to look at, and can be left without a question" {
  tab = open_tab("/")
  tab.click("See a finished example")
  expect tab.texts(css(".circles p")) == ["Rent over Commute, over Space, over Rent"]
  tab.click("Start your own")
  expect tab.is_visible("New priority") and tab.count(css(".names li")) == 0
}

test "someone's own work is only replaced if they agree, and can be had back" {
  tab = set_up(["Price"], [])
  tab.click("See a finished example")
  tab.click("Cancel")
  expect tab.is_visible("Remove Price")
  tab.click("Start a new decision")
  tab.click("Replace")
  expect not tab.is_visible("Remove Price")
  tab.click("Undo")
  expect tab.is_visible("Remove Price")
}
