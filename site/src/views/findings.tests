import test_tabs { BoundingBox, css }
import ../steps { answer, bars, ends, start, start_three }

with test_tabs

test "weights wait for every priority to be connected, and go if that's undone" {
  tab = start(["Cost", "Speed", "Quality", "Looks"], ["Ann"])
  answer(tab, [2, -4])
  expect tab.has_text(css(".unconnected"), "It takes 1 more answer to")
  expect not tab.screen().contains("%")
  expect ends(tab) == ["Cost", "Quality"]
  answer(tab, [3])
  expect bars(tab) == ["Quality 44%", "Speed 30%", "Cost 15%", "Looks 11%"]
  expect tab.is_visible("Exactly 12 : 8 : 4 : 3 before rounding.")
  tab.click("Undo")
  expect not tab.screen().contains("%")
}

test "removing the priority that joined the others takes the weights away" {
  tab = start_three()
  answer(tab, [2, 2])
  for step in ["Set up", "Remove Cost", "Weigh"] { tab.click(step) }
  expect bars(tab).is_empty() and ends(tab) == ["Speed", "Quality"]
}

test "a circle is still reported after its answers are all kept" {
  tab = start_three()
  answer(tab, [-3, 2, 1])
  for _ in 0..3 { tab.click("Keep my answer") }
  expect tab.is_visible("Thank you, Ann") and tab.is_visible("1 circle")
  expect tab.texts(css(".circles p")) == ["Cost over Speed, level with Quality, over Cost"]
  expect tab.texts(css(".map .circular text")).sorted() == ["2×", "3×", "="]
  tab.click("Ask me about the worst offender")
  answer(tab, [6])
  expect tab.is_visible("No circles") and tab.count(css(".circular")) == 0
  expect bars(tab) == ["Quality 60%", "Cost 30%", "Speed 10%"]
}

fn distance(a: BoundingBox, b: BoundingBox) -> F64 { (a.x - b.x).hypot(a.y - b.y) }

test "arrows point at the lighter priority, and bars are to scale" {
  tab = start_three()
  answer(tab, [-2, 2])
  corners = tab.bounding_boxes(css(".map .corner"))
  heads = tab.bounding_boxes(css(".map .arrow path"))
  expect distance(heads[0], corners[1]) < 40.0 and distance(heads[1], corners[0]) < 40.0
  widths = tab.bounding_boxes(css(".bar")).map(box => box.width)
  expect (widths[1] / widths[0]).is_near(0.5, 0.02) and (widths[2] / widths[0]).is_near(0.25, 0.02)
}

test "only a circle's own answers are red, and its triangle names its own corners" {
  tab = start(["Cost", "Speed", "Quality", "Looks"], ["Ann"])

  // Cost beats the other three, which go round.
  answer(tab, [-5, -2, -6, 3, -7, -4])
  expect tab.texts(css(".map .circular text")).sorted() == ["2×", "3×", "4×"]
  expect tab.texts(css(".circles text")).sorted() == ["2×", "3×", "4×"]
  expect tab.texts(css(".circles span")) == ["Speed", "Quality", "Looks"]
  expect tab.texts(css("td .danger")) == ["In 1 circle", "In 1 circle", "In 1 circle"]
}
