import test_tabs { css, open_tab }
import ../rules/questions
import ../rules/samples { committee, over, three_ms }
import ../steps { answer, link_to, split_committee, start_three }

expect lanes_for([10, 10, 12, 30].map(percent => Opinion { member: "", percent }), 50)
  == [0, 1, 2, 0]

test "disagreements are listed from the widest down" with test_tabs {
  tab = split_committee()
  expect tab.texts(css(".spread h3")) == ["Quality", "Cost", "Speed"]
  expect tab.texts(css(".spread small"))
    == ["Ann 10% to Bo 60%", "Bo 20% to Ann 60%", "Bo 20% to Ann 30%"]
  expect tab.texts(css(".spread .badge"))
    == ["50 points apart", "40 points apart", "10 points apart"]
  expect tab.texts(css(".dispute h3")) == ["Cost or Quality?", "Cost or Speed?"]
  expect tab.texts(css(".dispute .badge")) == ["18× apart", "2× apart"]
  expect tab.texts(css(".dispute p"))[1] == "Bo: Quality matters 3× as much as Cost"
  expect tab.texts(css(".dispute text")).join("") == "61132111"
}

test "just the widest five questions are to be talked over" with test_tabs {
  var made = committee([[], []])
  for name in ["Safety", "Comfort", "Range"] { made.add_priority(name) }
  for pair in questions.all_pairs(6) {
    made.record(0, over(pair.left, pair.right, 2))
    made.record(1, over(pair.right, pair.left, if pair.left == 4 { 9 } else { 2 }))
  }

  tab = open_tab(link_to(made))
  expect tab.texts(css(".dispute h3"))[0] == "Comfort or Range?"
  expect tab.texts(css(".dispute .badge"))
    == ["18× apart", "4× apart", "4× apart", "4× apart", "4× apart"]
}

test "marks are drawn where their weights are on the scale" with test_tabs {
  tab = split_committee()
  scale = tab.bounding_boxes(css(".scale"))[0]
  marks = tab.bounding_boxes(css(".mark"))
  drawn = [marks[0], tab.bounding_boxes(css(".shared"))[0], marks[1]]
  expect drawn.map(box => ((box.x + box.width / 2.0 - scale.x) / scale.width * 60.0).round())
    == [10.0, 35.0, 60.0]
  span = tab.bounding_boxes(css(".span"))[0]
  expect marks[0].x < span.x < marks[0].x + marks[0].width
  expect span.width.is_near(marks[1].x - marks[0].x, 1.0)
}

test "the page doesn't say that all agree when it hasn't counted someone" with test_tabs {
  tab = start_three(members: ["Ann", "Bo", "Cy"])
  for next in ["Bo", "Cy"] {
    answer(tab, [-2, -6])
    tab.click("Answer as {next}")
  }

  answer(tab, [9])
  tab.click("Results")
  expect tab.texts(css(".disputes p")) == [
    "Nowhere. Everyone who's counted has the same percentages.",
    "No two of you who are counted answered a question differently.",
  ]
}

test "members with the same initial have different marks, and a key to them" with test_tabs {
  tab = open_tab(link_to(three_ms()))
  expect tab.texts(css(".key li")) == ["Mi Maria", "Mk Mark", "Mo Mo"]
  expect tab.texts(css(".spread h3"))[0] == "Quality"
  expect tab.texts(css(".mark"))[..3] == ["Mi", "Mo", "Mk"]
}
