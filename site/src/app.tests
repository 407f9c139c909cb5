import test_tabs { BrowserTab, css, open_tab }
import ./rules/decision { Decision }
import ./rules/questions
import ./rules/samples { add_scored }
import ./rules/scores { Score }
import ./steps { add_names, bars, link_to, overlap, score, set_up, standings }

with test_tabs

// Each answer is the button that's clicked, and how many times.
fn click_answers(tab: BrowserTab, answers: [(Str, Int)]) {
  for (name, clicks) in answers {
    for _ in 0..clicks { tab.click(name) }
    tab.click("Save answer")
  }
}

test "the first decision in README.md goes as it says" {
  (cost, speed, quality) = ("Tilt toward Cost", "Tilt toward Speed", "Tilt toward Quality")
  tab = set_up(["Cost", "Speed", "Quality"], ["Ann", "Bo"])
  for step in ["Start weighing", "Answer as Ann"] { tab.click(step) }
  click_answers(tab, [(cost, 1), (cost, 5), (speed, 2)])
  expect bars(tab) == ["Cost 60%", "Speed 30%", "Quality 10%"]
  tab.click("Hand over to Bo")
  click_answers(tab, [("They're equal", 1), (quality, 2), (quality, 2)])
  tab.click("See the results")
  expect bars(tab) == ["Cost 40%", "Quality 35%", "Speed 25%"]
  expect tab.texts(css(".spread h3, .spread .badge"))[..2] == ["Quality", "50 points apart"]
  tab.click("Choose")
  add_names(tab, "New option", ["Van", "Bike"])
  score(tab, "Van", ["9", "6", "3"])
  score(tab, "Bike", ["4", "7", "9"])
  expect tab.is_visible("Bike wins by 3.5") and standings(tab) == ["1 Bike 65.0", "2 Van 61.5"]
  expect tab.texts(css(".favorites tbody tr"))[1] == "Van 1 of 2 members 75.0 48.0"
  expect tab.texts(css(".tips li"))[0] == "Cost up to 44%, from 40%: Van leads"
}

// Twelve priorities and options with long names. The first member's answers go round in 70 circles,
// which is the most that there can be without level ones.
fn crowded() -> Text {
  var made = Decision()
  for number in 1..=12 {
    made.add_priority("{number}. Accessibility for all of our guests")
  }

  for seat in 0..8 {
    made.add_member("Wolfeschlegelsteinhausenbergerdorff {seat}")
    for pair in questions.all_pairs(12) {
      step = pair.right - pair.left
      made.record(seat, pair.answer(if seat == 0 and step > 6 { 8 } else { -1 - seat }))
    }
  }

  for number in 1..=12 {
    tenths: List<Score?> = List.filled_by(12, at => (number * 37 + at * at * number) % 101)
    add_scored(edit made, "{number}. The old biscuit factory by the canal", tenths)
  }

  link_to(made)
}

test "the largest decision fits a phone, totals 100 and shows every circle" {
  set_time_limit(120s)
  tab = open_tab(crowded())
  tab.resize(360, 740)
  expect tab.texts(css(".bars b")).sum(figure => figure.replace("%", "").to_int() else 0) == 100
  tab.click("Review as Wolfeschlegelsteinhausenbergerdorff 0")
  for stage in ["Results", "Weigh", "Set up", "Choose"] {
    tab.click(stage)
    if stage == "Results" { tab.click(css(".fold")) }
    expect not tab.overflows_horizontally(css("html"))
    expect tab.count(css(".circles li")) == if stage is "Set up" | "Choose" { 0 } else { 70 }
  }
}

test "a button at the foot of the results brings the question into view" {
  set_time_limit(120s)
  tab = open_tab("/")
  tab.resize(390, 800)
  tab.click("See a finished example")
  tab.click("Review as Amara")
  expect 0.0 <= tab.bounding_box(css(".question")).y < 400.0
  tab.click("Change: Rent matters 6× as much as Cafés")
  expect -1.0 <= tab.bounding_box(css(".question")).y < 400.0
}

test "clicking about at random breaks nothing" {
  set_time_limit(120s)
  tab = open_tab("/")
  tab.click("See a finished example")
  tab.click(each("Set up", "Weigh", "Results", "Choose"))
  tab.run_random_steps(60)
}

test "each of 144 scores can be reached, with its option and its priority in view" {
  set_time_limit(300s)
  tab = open_tab(crowded())
  width = each(1280, 390)
  tab.resize(width, 800)
  tab.click("Choose")
  expect not tab.overflows_horizontally(css("html"))
  tab.focus(css("#score-0"))
  for number in 0..144 {
    (row, column) = (".scores tbody tr:nth-of-type({number / 12 + 1})", number % 12 + 2)
    heading = if width == 390 {
      "{row} td:nth-child({column}) .priority"
    } else {
      ".scores th:nth-child({column})"
    }

    shown = tab.bounding_boxes(css("{row} td:nth-child({column}) :focus, {row} b, {heading}"))
    expect shown.size == 3
    for at, box in shown {
      expect 0.0 <= box.x <= F64(width) - box.width and -1.0 <= box.y <= 801.0 - box.height
      expect not shown[..at].any(other => overlap(box, other))
    }

    tab.press("enter")
  }
}
