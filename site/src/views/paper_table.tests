import test_tabs { css, open_tab }
import ../rules/samples { transport }
import ../steps { choose, link_to, score }

with test_tabs

test "a printout has the member table once, in the order that's on screen" {
  tab = open_tab(link_to(transport()))
  for _ in 0..2 { tab.click(css("th button", text: "Priority")) }
  rows: List<Text> = [
    "Priority Group Ann Bo",
    "Speed 25% 30% 20%",
    "Quality 35% 10% 60%",
    "Cost 40% 60% 20%",
  ]
  expect tab.texts(css("tr")) == rows
  tab.set_printing(true)
  expect tab.texts(css("tr")) == rows and tab.texts(css(".paper-only tr")) == rows
}

test "a printout keeps a blank score's place, and marks each member's first choice" {
  tab = choose()
  score(tab, "Train", [""])
  tab.set_printing(true)
  expect tab.texts(css("tr")) == [
    "Option Cost Speed Quality",
    "Van 9 6 3",
    "Bike 4 7 9",
    "Train 10 4",
    "Option Comes first for Ann Bo",
    "Bike 1 of 2 members 54.0 76.0",
    "Van 1 of 2 members 75.0 48.0",
  ]
  expect tab.texts(css("tr:nth-child(3) td:nth-child(3)")) == ["10"]
  expect tab.texts(css(".marked")) == ["76.0", "75.0"]
}

test "a fifth member is alone in a second block" {
  var made = transport()
  made.remove_option(2)
  has_ed = each(true, false)
  for at, name in ["Cy", "Di", "Ed"][..if has_ed { 3 } else { 2 }] {
    made.add_member(name)
    for given in copy made.members[at % 2].answers { made.record(at + 2, given) }
  }

  tab = open_tab(link_to(made))
  tab.set_printing(true)
  if has_ed {
    expect tab.texts(css("tr")) == [
      "Priority Group Ann Bo Cy Di",
      "Cost 44% 60% 20% 60% 20%",
      "Quality 30% 10% 60% 10% 60%",
      "Speed 26% 30% 20% 30% 20%",
      "Priority Ed",
      "Cost 60%",
      "Quality 10%",
      "Speed 30%",
    ]
  }

  expect tab.count(css(".block")) == 1 + Int(has_ed)
  tab.set_printing(false)
  tab.click("Choose")
  tab.set_printing(true)
  expect tab.count(css(".favorites .block")) == 1 + Int(has_ed)
  if has_ed {
    expect tab.texts(css(".favorites tr"))[3..] == ["Option Ed", "Van 75.0", "Bike 54.0"]
  }
}
