// Whose turn it is, on the whole page.
import test_tabs { BrowserTab, css, open_tab, role }
import ./rules/samples { committee, transport }
import ./steps { add_names, answer, link_to, rename, set_up }

with test_tabs

const three: List<Str> = ["Cost", "Speed", "Quality"]

fn is_asking(tab: BrowserTab) -> Bool {
  tab.is_visible("Who is answering?") and not tab.is_visible("Save answer")
}

test "Start weighing asks who is answering, unless someone has the turn in this tab" {
  tab = set_up(three, ["Ann", "Bo"])
  tab.click("Start weighing")
  expect is_asking(tab)
  tab.click("Answer as Bo")
  answer(tab, [1])
  for step in ["Set up", "Start weighing"] { tab.click(step) }
  expect tab.is_visible("Bo · pair 2 of 3")
  other = open_tab("/")
  other.click("Start weighing")
  expect is_asking(other)
  other.click("Answer as Bo")
  answer(other, [3])
  expect other.texts(css(".seats small")) == ["0/3", "2/3"]
}

test "someone who adds their name to a link's decision is asked who is answering" {
  tab = open_tab(link_to(transport()))
  tab.click("Set up")
  add_names(tab, "New member", ["Cy"])
  tab.click("Start weighing")
  expect is_asking(tab)
}

test "a lone member starts at once" {
  tab = set_up(three, ["Ann"])
  tab.click("Start weighing")
  expect tab.is_visible("Ann · pair 1 of 3")
}

test "a lone member starts at once, though the turn was last another's" {
  tab = set_up(three, ["Ann", "Bo"])
  for step in ["Weigh", "Answer as Bo", "Set up", "Remove Bo", "Start weighing"] { tab.click(step) }
  expect tab.is_visible("Ann · pair 1 of 3")
}

test "a lone member who has answered keeps the turn when another joins" {
  tab = set_up(three, ["Ann"])
  tab.click("Start weighing")
  answer(tab, [1])
  add_names(open_tab("/"), "New member", ["Bo"])
  expect tab.is_visible("Ann · pair 2 of 3")
}

// Each of these leaves a tab with A and B on its list, where neither has been chosen or answered.
type Beginning =
  | typed_in
  | new_tab
  | link
  | lone_start
  | lone_link
  | two_replies
  | lone_and_joined
  | undone_link

fn begin(beginning: Beginning) -> BrowserTab {
  both = committee([[], []])
  tab = match beginning {
    :typed_in | :new_tab | :undone_link => set_up(three, ["A", "B"])
    :lone_start | :lone_and_joined => set_up(three, ["A"])
    :link => open_tab(link_to(both))
    :lone_link | :two_replies => open_tab(link_to(both.only("A")))
  }

  match beginning {
    :typed_in | :link => {}
    :new_tab => {
      for step in ["Weigh", "Answer as B"] { tab.click(step) }
      return open_tab("/")
    }
    :lone_start | :lone_link => {
      for step in ["Set up", "Start weighing", "Set up"] { tab.click(step) }
      add_names(tab, "New member", ["B"])
    }
    :two_replies => {
      tab.visit(link_to(both.only("B")))
      if not tab.is_checked(role(:checkbox)) { tab.click(role(:checkbox)) }
      tab.click("Add answers")
    }
    :lone_and_joined => {
      tab.click("Weigh")
      add_names(open_tab("/"), "New member", ["B"])
    }
    :undone_link => {
      tab.visit(link_to(both.only("B")))
      for step in ["Replace my decision", "Undo"] { tab.click(step) }
    }
  }

  tab
}

test "among several members, no way of getting to Weigh gives the turn to one who wasn't chosen" {
  set_time_limit(120s)
  tab = begin(Beginning.all[each(0..Beginning.all.size)])
  (stage, button) =
    each(("Set up", "Start weighing"), ("Set up", "Weigh"), ("Results", "Go on weighing"))
  for step in [stage, button] { tab.click(step) }
  expect is_asking(tab)
  tab.reload()
  expect is_asking(tab)
  for step in ["Answer as B", stage, button] { tab.click(step) }
  expect tab.is_visible("B · pair 1 of 3")
}

test "undoing two renames doesn't pass the turn to the member whose name was borrowed" {
  tab = set_up(three, ["Ann", "Bo"])
  for step in ["Weigh", "Answer as Ann"] { tab.click(step) }
  rename(tab, "Bo", "Bob")
  rename(tab, "Ann", "Bo")
  for step in ["Undo", "Undo", "Weigh"] { tab.click(step) }
  expect tab.is_visible("Answer as Ann") and is_asking(tab)
  tab.reload()
  expect is_asking(tab)
}
