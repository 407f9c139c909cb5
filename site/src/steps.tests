// Steps that the page tests share.
import test_tabs { BoundingBox, BrowserTab, css, open_tab }
import ./rules/decision { Decision }
import ./rules/links
import ./rules/samples { transport }

pub fn add_names(tab: BrowserTab, field: Str, names: [Str]) {
  for name in names {
    tab.type(field, name)
    tab.press("enter")
  }
}

pub fn rename(tab: BrowserTab, from: Str, to: Str) {
  tab.click("Set up")
  tab.type("Rename {from}", to)
  tab.press("enter")
}

pub fn set_up(priorities: [Str], members: [Str]) -> BrowserTab {
  tab = open_tab("/")
  add_names(tab, "New priority", priorities)
  add_names(tab, "New member", members)
  tab
}

// It's then the first member's turn.
pub fn start(priorities: [Str], members: [Str]) -> BrowserTab {
  tab = set_up(priorities, members)
  tab.click("Start weighing")
  if members.size > 1 { tab.click("Answer as {members[0]}") }
  tab
}

// The questions are Cost or Speed, Cost or Quality, and then Speed or Quality.
pub fn start_three(members: [Str] = ["Ann"]) -> BrowserTab {
  start(["Cost", "Speed", "Quality"], members)
}

// Each number is how many times as much one side matters, and is negative if that's the left.
pub fn answer(tab: BrowserTab, ratios: [Int]) {
  for ratio in ratios {
    if ratio == 1 {
      tab.click("They're equal")
    } else {
      tab.type("Tilt", "{ratio - ratio.clamp(-1, 1)}")
    }

    tab.click("Save answer")
  }
}

pub fn ends(tab: BrowserTab) -> List<Text> { tab.texts(css(".ends button")) }

pub fn bars(tab: BrowserTab) -> List<Text> {
  (names, figures) = (tab.texts(css(".bars span")), tab.texts(css(".bars b")))
  List.filled_by(names.size, at => "{names[at]} {figures[at]}")
}

// Ann has 60, 30 and 10, and Bo has 20, 20 and 60. Cy's one answer doesn't connect.
pub fn split_committee() -> BrowserTab {
  tab = start_three(members: ["Ann", "Bo", "Cy"])
  answer(tab, [-2, -6, -3])
  tab.click("Answer as Bo")
  answer(tab, [1, 3])
  tab.click("Answer as Cy")
  answer(tab, [9])
  tab.click("Results")
  tab
}

pub fn link_to(shared: Decision) -> Text { "/#{links.prefix}{links.write(shared)}" }

pub fn choose(shared: Decision = transport()) -> BrowserTab {
  tab = open_tab(link_to(shared))
  tab.click("Choose")
  tab
}

// Types an option's scores from its Cost on, with Enter after each.
pub fn score(tab: BrowserTab, option: Str, typed: [Str]) {
  for at, text in typed {
    tab.type("{option}: {["Cost", "Speed", "Quality"][at]}", text)
    tab.press("enter")
  }
}

pub fn scores_of(
  tab: BrowserTab,
  option: Str,
  priorities: [Str] = ["Cost", "Speed", "Quality"],
) -> Text {
  priorities.map(priority => tab.value("{option}: {priority}")).join(",")
}

pub fn standings(tab: BrowserTab) -> List<Text> { tab.texts(css(".standings header")) }

pub fn overlap(a: BoundingBox, b: BoundingBox) -> Bool {
  a.x - b.width < b.x < a.x + a.width and a.y - b.height < b.y < a.y + a.height
}
