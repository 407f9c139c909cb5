import test_tabs { BoundingBox, BrowserTab, css, open_tab }
import ../rules/decision { Decision }
import ../rules/samples { over }
import ../steps { link_to, overlap }

with test_tabs

// Opens on Weigh, with the first three priorities in a circle and the rest in a chain.
fn tab_with(names: [Text]) -> BrowserTab {
  var made = Decision()
  for name in names { made.add_priority(name) }
  made.add_member("Ann")
  for at in 0..3 { made.record(0, over(at, (at + 1) % 3, 2)) }
  for at in 3..names.size { made.record(0, over(at - 1, at, 2)) }
  open_tab(link_to(made))
}

// Whether no match has more lines than the first.
fn are_one_line(tab: BrowserTab, selector: Str) -> Bool {
  boxes = tab.bounding_boxes(css(selector))
  boxes.all(box => box.height < 1.2 * boxes[0].height)
}

test "an ordinary word isn't split, in a circle or on the map" {
  tab = tab_with(["Cost", "Implementation", "Information"])
  tab.resize(each(1280, 390), 800)
  expect are_one_line(tab, ".map .ring span") and are_one_line(tab, ".circles span")
}

test "ordinary names are drawn in full, inside their cards" {
  tab = tab_with(["Information security", "Implementation risk", "Integration with finance"])
  tab.resize(each(1280, 390), 800)
  expect not tab.overflows_horizontally(css(".ends"))
  for stage in ["Weigh", "Results"] {
    tab.click(stage)
    if stage == "Results" { tab.click(css(".fold")) }
    expect not tab.overflows_horizontally(css("html, .card, .ring span, .ring b"))
    expect tab.texts(css(".circles b"))
      == ["Information security", "Implementation risk", "Integration with", "finance"]
  }
}

// After the first, each has 14 letters.
const words: List<Text> = [
  "Cost", "COMMUNICATIONS", "Recommendation", "WWWWWWWWWWWWWW", "Accommodations",
  "(Implementation)", "Responsibility", "Umweltwirkung2", "Обслуживаемост", "mmmmmmmmmmmmmm",
  "Infrastructure", "Sustainability",
]

const phrases: List<Text> = [
  "WHAT WE WOULD WANT MOST WHEN WE MOVE NOW",
  "Recommendation from management committee",
  "Cost-effectiveness/maintainability",
  "Wolfeschlegelsteinhausenbergerdorff risk",
  "情報セキュリティと個人情報の保護に関する方針",
  "Integration with finance",
]

fn is_inside(box: BoundingBox, outer: BoundingBox) -> Bool {
  outer.x <= box.x <= outer.x + outer.width - box.width
    and outer.y <= box.y <= outer.y + outer.height - box.height
}

fn expect_room_for_names(tab: BrowserTab) {
  expect not tab.overflows_horizontally(
    css("html, .card, .ends, .ends button, .bars, .ring span *")
  )
  cards = tab.bounding_boxes(css(".card"))
  drawn = tab.bounding_boxes(css(".ring span, .ring .corner, .ends button"))
  for at, box in drawn {
    expect cards.any(card => is_inside(box, card))
    expect not drawn[..at].any(other => overlap(box, other))
  }
}

test "words of 14 letters are whole, for any number of priorities and on any screen" {
  set_time_limit(120s)
  tab = tab_with(words[..each(3..=12)])
  for width in [320, 390, 930, 1280] {
    tab.resize(width, 800)
    for names in [".map .ring span", ".circles span", ".bars span", ".ends span"] {
      expect are_one_line(tab, names)
    }

    expect_room_for_names(tab)
  }
}

test "long names stay inside their cards and clear of each other" {
  set_time_limit(120s)
  tab = tab_with(List.filled_by(each(3..=12), at => {
    phrases.get(at) else "{at}. Accessibility for all of our guests"
  }))

  for width in [320, 390, 930, 1280] {
    tab.resize(width, 800)
    expect_room_for_names(tab)
  }
}
