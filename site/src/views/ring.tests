import test_tabs { BrowserTab, css, open_tab }
import ../rules/decision { Decision }
import ../rules/links
import ../rules/samples { over }

with test_tabs

// Opens on Weigh, with the first three priorities in a circle.
fn tab_with(names: [Text]) -> BrowserTab {
  var made = Decision()
  for name in names { made.add_priority(name) }
  made.add_member("Ann")
  for at in 0..3 { made.record(0, over(at, (at + 1) % 3, 2)) }
  open_tab("/#{links.prefix}{links.write(made)}")
}

// Whether no match has more lines than the first.
fn are_one_line(tab: BrowserTab, selector: Str) -> Bool {
  boxes = tab.bounding_boxes(css(selector))
  boxes.all(box => box.height < 1.2 * boxes[0].height)
}

test "an ordinary word isn't split, in a circle or on the map" {
  tab = tab_with(["Cost", "Implementation", "Information"])
  tab.resize(each(1280, 390), 800)
  expect are_one_line(tab, ".map .ring span") and are_one_line(tab, ".circles span")
}

test "ordinary names stay inside their cards" {
  tab = tab_with(["Information security", "Implementation risk", "Integration with finance"])
  tab.resize(each(1280, 390), 800)
  expect not tab.overflows_horizontally(css(".ends"))
  for stage in ["Weigh", "Results"] {
    tab.click(stage)
    expect not tab.overflows_horizontally(css("html, .card, .ring span"))
  }
}
