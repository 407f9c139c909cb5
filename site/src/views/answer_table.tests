import test_tabs { css }
import ../steps { answer, bars, ends, start_three }

with test_tabs

test "answers that are out of line say what the rest suggest" {
  tab = start_three()
  answer(tab, [-4, -2, -3])
  expect tab.is_visible("No circles")
  expect tab.texts(css("td .badge")) == ["Off by 6×", "Off by 6×", "Off by 6×"]
  expect tab.texts(css(".said")) == [
    "Cost matters 2× as much as Quality",
    "Speed matters 3× as much as Quality",
    "Cost matters 4× as much as Speed",
  ]
  expect tab.texts(css("td small")) == [
    "The rest suggest Cost matters 12× as much as Quality",
    "The rest suggest Quality matters 2× as much as Speed",
    "The rest suggest Speed matters 1.5× as much as Cost",
  ]
}

test "an answer is questioned first, though the rest would push it past the seesaw's end" {
  tab = start_three()
  answer(tab, [-9, -4, -9])
  expect tab.texts(css("td .badge")) == ["Off by 20×", "Off by 20×", "Off by 20×"]
  expect tab.texts(css(".reminder strong"))
    == ["Cost matters 4× as much as Quality", "Cost matters 81× as much as Quality"]
}

test "a member can change or forget an answer" {
  tab = start_three(members: ["Ann", "Bo"])
  tab.click("Answer as Bo")
  answer(tab, [-2, -2])
  tab.click("Change: Cost matters 2× as much as Speed")
  expect ends(tab) == ["Cost", "Speed"] and tab.value("Tilt") == "-1"
  answer(tab, [1])
  expect bars(tab) == ["Cost 40%", "Speed 40%", "Quality 20%"]
  tab.click("Forget: Cost and Speed matter equally")
  expect tab.texts(css(".said")) == ["Cost matters 2× as much as Quality"]
  expect bars(tab).is_empty()
}

test "a double click on the last Save doesn't act on the table that takes its place" {
  tab = start_three()
  tab.resize(1100, 800)
  answer(tab, [-2, -6])
  tab.type("Tilt", "-2")
  tab.double_click("Save answer")
  expect tab.is_visible("Thank you, Ann") and tab.count(css(".said")) == 3
}
