import test_tabs { css, open_tab }
import ../steps { answer, bars, split_committee, start_three }

with test_tabs

test "there are no results until there are connected answers" {
  blank = open_tab("/", browser: "another")
  blank.click("Results")
  expect blank.is_visible("Nothing to weigh yet")
  tab = start_three()
  answer(tab, [2])
  tab.click("Results")
  expect tab.is_visible("No weights yet") and not tab.screen().contains("%")
}

test "the group's weights are the average of those who are counted" {
  tab = split_committee()
  expect bars(tab) == ["Cost 40%", "Quality 35%", "Speed 25%"]
  expect tab.has_text(css(".basis"), "average of 2 members")
    and tab.has_text(css(".basis"), "connect: Cy.")
}

test "members who agree are told so, and get their exact ratios" {
  tab = start_three(members: ["Ann", "Bo"])
  answer(tab, [-2, -4])
  tab.click("Answer as Bo")
  answer(tab, [-2, -4, -2])
  tab.click("See the results")
  expect bars(tab) == ["Cost 57%", "Speed 29%", "Quality 14%"]
  expect tab.is_visible("Exactly 4 : 2 : 1 before rounding.")
  expect tab.is_visible("Nowhere. Everyone who's counted has the same percentages.")
}
