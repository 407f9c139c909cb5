import test_tabs { BrowserTab, css, open_tab }
import ../rules/answers { Answer }
import ../rules/samples { add_scored, committee, over }
import ../steps { answer, bars, download, link_to, split_committee, standings, start_three }

with test_tabs

test "there are no results until there are connected answers" {
  blank = open_tab("/", browser: "another")
  blank.click("Results")
  expect blank.is_visible("Nothing to weigh yet")
  tab = start_three()
  answer(tab, [2])
  tab.click("Results")
  expect tab.is_visible("No weights yet") and not tab.screen().contains("%")
}

test "the group's weights are the average of those who are counted" {
  tab = split_committee()
  expect bars(tab) == ["Cost 40%", "Quality 35%", "Speed 25%"]
  expect tab.has_text(css(".basis"), "average of 2 members")
    and tab.has_text(css(".basis"), "connect: Cy.")
}

test "members who agree are told so, and get their exact ratios" {
  tab = start_three(members: ["Ann", "Bo"])
  answer(tab, [-2, -4])
  tab.click("Answer as Bo")
  answer(tab, [-2, -4, -2])
  tab.click("See the results")
  expect bars(tab) == ["Cost 57%", "Speed 29%", "Quality 14%"]
  expect tab.is_visible("Exactly 4 : 2 : 1 before rounding.")
  expect tab.is_visible("Nowhere. Everyone who's counted has the same percentages.")
}

test "a tie in an average goes to the earlier priority, in the bars, the table and the file" {
  tab = start_three(members: ["Ann", "Bo"])
  answer(tab, [4])
  tab.click("Skip")
  answer(tab, [-4])
  for step in ["Answer as Bo", "Skip"] { tab.click(step) }
  answer(tab, [3, 3])
  tab.click("Results")
  expect bars(tab) == ["Speed 43%", "Quality 38%", "Cost 19%"]
  expect tab.texts(css("tbody td")).join(" ")
    == "Speed 43% 66% 20% Quality 38% 17% 60% Cost 19% 17% 20%"
  expect download(tab)[1..] == ["Speed,43,66,20", "Quality,38,17,60", "Cost,19,17,20"]
}

test "a tie in a compromise goes to the earlier priority, on Weigh and on Results" {
  tab = start_three()

  // The best fit is 1 : 4 : 10, so each share has two thirds of a point over.
  answer(tab, [8, 5, 5])
  tab.click(each("Weigh", "Results"))
  expect bars(tab) == ["Quality 66%", "Speed 27%", "Cost 7%"]
}

test "equal weights in a compromise show the same, on Weigh and on Results" {
  tab = start_three()
  answer(tab, [-8, -2, -2])
  tab.click(each("Weigh", "Results"))
  expect bars(tab) == ["Cost 66%", "Speed 17%", "Quality 17%"]
}

// The member table's rows, once the file has been seen to have the same.
fn table_and_file(tab: BrowserTab) -> List<Text> {
  rows = download(tab)[1..]
  expect tab.texts(css("tbody td")).join(",").replace("%", "") == rows.join(",")
  rows
}

test "equal weights show the same everywhere, and keep their ratios and totals" {
  var made = committee([[over(0, 1, 4), over(0, 2, 4), over(1, 2, 1)]])
  add_scored(edit made, "Van", [90, 60, 30])
  add_scored(edit made, "Bike", [40, 70, 90])
  tab = open_tab(link_to(made))
  for stage in ["Weigh", "Results"] {
    tab.click(stage)
    expect bars(tab) == ["Cost 66%", "Speed 17%", "Quality 17%"]
    expect tab.is_visible("Exactly 4 : 1 : 1 before rounding.")
  }

  expect table_and_file(tab) == ["Cost,66,66", "Speed,17,17", "Quality,17,17"]
  tab.click("Choose")
  expect standings(tab) == ["1 Van 75.0", "2 Bike 53.3"]
}

test "members are as far apart as their columns, in which equal weights show the same" {
  tab = start_three(members: ["Ann", "Bo"])
  answer(tab, [-4, -4, 1])
  tab.click("Answer as Bo")
  answer(tab, [1, 3, 3])
  tab.click("Results")
  expect bars(tab) == ["Cost 44%", "Quality 38%", "Speed 18%"]
  expect table_and_file(tab) == ["Cost,44,66,20", "Quality,38,17,60", "Speed,18,17,20"]
  expect tab.texts(css(".spread h3")) == ["Cost", "Quality", "Speed"]
  expect tab.texts(css(".spread small"))
    == ["Bo 20% to Ann 66%", "Ann 17% to Bo 60%", "Ann 17% to Bo 20%"]
  expect tab.texts(css(".spread .badge"))
    == ["46 points apart", "43 points apart", "3 points apart"]
}

test "weights that are only equal in the average show the same" {
  tab = start_three(members: ["Ann", "Bo"])
  answer(tab, [-2, -4, -2])
  tab.click("Answer as Bo")
  answer(tab, [-4, -2, 2])
  tab.click("Results")
  expect bars(tab) == ["Cost 58%", "Speed 21%", "Quality 21%"]
  expect table_and_file(tab) == ["Cost,58,57,57", "Speed,21,29,14", "Quality,21,14,29"]
}

// One member's bars, with Safety as a fourth priority.
fn bars_with_safety(answers: [Answer], browser: Str) -> Text {
  var made = committee([[]])
  made.add_priority("Safety")
  for given in answers { made.record(0, given) }
  bars(open_tab(link_to(made), browser: browser)).join(", ")
}

test "the other priorities make room for equal ones, by the nearest rounding" {
  expect bars_with_safety([over(0, 3, 8), over(1, 3, 4), over(2, 3, 4)], "nearer")
    == "Cost 47%, Speed 24%, Quality 24%, Safety 5%"
  expect bars_with_safety([over(0, 3, 7), over(1, 3, 3), over(2, 3, 3)], "whole")
    == "Cost 50%, Speed 21%, Quality 21%, Safety 8%"
  expect bars_with_safety([over(0, 3, 8), over(1, 3, 8), over(2, 3, 7)], "tied")
    == "Cost 33%, Speed 33%, Quality 30%, Safety 4%"
  expect bars_with_safety([over(0, 2, 8), over(1, 2, 8), over(3, 2, 7)], "tied the other way")
    == "Cost 33%, Speed 33%, Safety 29%, Quality 5%"
}

test "thirds can't show the same and total 100, so the first has the spare point everywhere" {
  tab = start_three()
  answer(tab, [1, 1, 1])
  expect bars(tab) == ["Cost 34%", "Speed 33%", "Quality 33%"]
  tab.click("Results")
  expect table_and_file(tab) == ["Cost,34,34", "Speed,33,33", "Quality,33,33"]
}
