// Whose turn it is, on the whole page.
import test_tabs { BrowserTab, css, open_tab }
import ./rules/samples { transport }
import ./steps { add_names, answer, link_to, set_up }

with test_tabs

const three: List<Str> = ["Cost", "Speed", "Quality"]

fn is_asking(tab: BrowserTab) -> Bool {
  tab.is_visible("Who is answering?") and not tab.is_visible("Save answer")
}

test "Start weighing asks who is answering, unless someone has the turn in this tab" {
  tab = set_up(three, ["Ann", "Bo"])
  tab.click("Start weighing")
  expect is_asking(tab)
  tab.click("Answer as Bo")
  answer(tab, [1])
  for step in ["Set up", "Start weighing"] { tab.click(step) }
  expect tab.is_visible("Bo · pair 2 of 3")
  other = open_tab("/")
  other.click("Start weighing")
  expect is_asking(other)
  other.click("Answer as Bo")
  answer(other, [3])
  expect other.texts(css(".seats small")) == ["0/3", "2/3"]
}

test "someone who adds their name to a link's decision is asked who is answering" {
  tab = open_tab(link_to(transport()))
  tab.click("Set up")
  add_names(tab, "New member", ["Cy"])
  tab.click("Start weighing")
  expect is_asking(tab)
}

test "a lone member starts at once" {
  tab = set_up(three, ["Ann"])
  tab.click("Start weighing")
  expect tab.is_visible("Ann · pair 1 of 3")
}
