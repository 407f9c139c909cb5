import test_tabs { css, open_tab }
import ../rules/samples { committee, over, three_ms }
import ../steps { answer, download, link_to, split_committee, start_three }

with test_tabs

test "the table and its download have each member's percentages" {
  tab = split_committee()
  expect tab.texts(css("thead th")) == ["Priority", "Group", "Ann", "Bo"]
  expect tab.texts(css("tbody td")).join(" ")
    == "Cost 40% 60% 20% Quality 35% 10% 60% Speed 25% 30% 20%"
  expect download(tab)
    == ["Priority,Group %,Ann %,Bo %", "Cost,40,60,20", "Quality,35,10,60", "Speed,25,30,20"]
}

test "the table sorts by the group's percentages as numbers, and not by a member's" {
  tab = open_tab(link_to(committee([[over(0, 1, 2), over(1, 2, 4)]])))
  tab.click("Results")
  expect tab.texts(css("th button")) == ["Priority", "Group"]
  tab.click(css("th button", text: "Group"))
  expect tab.texts(css("tbody tr")) == ["Quality 8% 8%", "Speed 31% 31%", "Cost 61% 61%"]
}

test "a member's circles are in the results, and lead back to the question" {
  tab = start_three(members: ["Ann", "Bo"])
  answer(tab, [3, -2, 4])
  tab.click("Answer as Bo")
  tab.click("Results")
  tab.click("Ann has 1 circle of contradictory answers")
  expect tab.texts(css(".circles p")) == ["Cost over Quality, over Speed, over Cost"]
  tab.click("Review as Ann")
  expect tab.is_visible("Are you sure about this one?")
}

test "a member who isn't counted doesn't shift the columns of those after them" {
  tab = start_three(members: ["Ann", "Bo", "Cy"])
  tab.click("Answer as Bo")
  answer(tab, [1, 3])
  tab.click("Answer as Cy")
  answer(tab, [-2, -6])
  tab.click("Results")
  expect tab.texts(css("thead th")) == ["Priority", "Group", "Bo", "Cy"]
  expect tab.texts(css("tbody td")).join(" ")
    == "Cost 40% 20% 60% Quality 35% 60% 10% Speed 25% 20% 30%"
}

test "each member's circles are folded under their heading, and open on a click" {
  var made = three_ms()
  made.record(0, over(2, 0, 6))
  tab = open_tab(link_to(made))
  heading = "Mo has 1 circle of contradictory answers"
  expect tab.is_visible("Maria has 1 circle of contradictory answers")
  expect tab.count(css(".circles li")) == 0 and tab.attribute(heading, "aria-expanded") == "false"
  tab.click(heading)
  expect tab.texts(css(".circles text")) == ["2×", "2×", "2×"]
  tab.click(heading)
  expect tab.count(css(".circles li")) == 0
}
