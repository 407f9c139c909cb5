import test_tabs { css, open_tab }
import ../steps { answer, bars, split_committee, start_three }

with test_tabs

test "there are no results until there are connected answers" {
  blank = open_tab("/", browser: "another")
  blank.click("Results")
  expect blank.is_visible("Nothing to weigh yet")
  tab = start_three()
  answer(tab, [2])
  tab.click("Results")
  expect tab.is_visible("No weights yet") and not tab.screen().contains("%")
}

test "the group's weights are the average of those who are counted" {
  tab = split_committee()
  expect bars(tab) == ["Cost 40%", "Quality 35%", "Speed 25%"]
  expect tab.has_text(css(".basis"), "average of 2 members")
    and tab.has_text(css(".basis"), "connect: Cy.")
}

test "members who agree are told so, and get their exact ratios" {
  tab = start_three(members: ["Ann", "Bo"])
  answer(tab, [-2, -4])
  tab.click("Answer as Bo")
  answer(tab, [-2, -4, -2])
  tab.click("See the results")
  expect bars(tab) == ["Cost 57%", "Speed 29%", "Quality 14%"]
  expect tab.is_visible("Exactly 4 : 2 : 1 before rounding.")
  expect tab.is_visible("Nowhere. Everyone who's counted has the same percentages.")
}

test "a tie in an average goes to the earlier priority, in the bars, the table and the file" {
  tab = start_three(members: ["Ann", "Bo"])
  answer(tab, [4])
  tab.click("Skip")
  answer(tab, [-4])
  for step in ["Answer as Bo", "Skip"] { tab.click(step) }
  answer(tab, [3, 3])
  tab.click("Results")
  expect bars(tab) == ["Speed 43%", "Quality 38%", "Cost 19%"]
  expect tab.texts(css("tbody td")).join(" ")
    == "Speed 43% 66% 20% Quality 38% 17% 60% Cost 19% 17% 20%"
  tab.click("Download CSV")
  expect tab.downloads()[0].text().replace("\"", "").lines()[1..]
    == ["Speed,43,66,20", "Quality,38,17,60", "Cost,19,17,20"]
}

test "a tie in a compromise goes to the earlier priority, on Weigh and on Results" {
  tab = start_three()

  // The best fit is 1 : 4 : 10, so each share has two thirds of a point over.
  answer(tab, [8, 5, 5])
  tab.click(each("Weigh", "Results"))
  expect bars(tab) == ["Quality 66%", "Speed 27%", "Cost 7%"]
}

test "equal weights in a compromise show the same, on Weigh and on Results" {
  tab = start_three()
  answer(tab, [-8, -2, -2])
  tab.click(each("Weigh", "Results"))
  expect bars(tab) == ["Cost 66%", "Speed 17%", "Quality 17%"]
}
