// Steps that the page tests share.
import test_tabs { BoundingBox, BrowserTab, css, open_tab }
import ./rules/answers { Answer }
import ./rules/decision { Decision }
import ./rules/links
import ./rules/samples { committee, over, transport }

pub fn add_names(tab: BrowserTab, field: Str, names: [Str]) {
  for name in names {
    tab.type(field, name)
    tab.press("enter")
  }
}

pub fn rename(tab: BrowserTab, from: Str, to: Str, stage: Str = "Set up") {
  tab.click(stage)
  tab.type("Rename {from}", to)
  tab.press("enter")
}

pub fn set_up(priorities: [Str], members: [Str]) -> BrowserTab {
  tab = open_tab("/")
  add_names(tab, "New priority", priorities)
  add_names(tab, "New member", members)
  tab
}

// It's then the first member's turn.
pub fn start(priorities: [Str], members: [Str]) -> BrowserTab {
  tab = set_up(priorities, members)
  tab.click("Start weighing")
  if members.size > 1 { tab.click("Answer as {members[0]}") }
  tab
}

// The questions are Cost or Speed, Cost or Quality, and then Speed or Quality.
pub fn start_three(members: [Str] = ["Ann"]) -> BrowserTab {
  start(["Cost", "Speed", "Quality"], members)
}

// Each number is how many times as much one side matters, and is negative if that's the left.
pub fn answer(tab: BrowserTab, ratios: [Int]) {
  for ratio in ratios {
    if ratio == 1 {
      tab.click("They're equal")
    } else {
      tab.type("Tilt", "{ratio - ratio.clamp(-1, 1)}")
    }

    tab.click("Save answer")
  }
}

pub fn ends(tab: BrowserTab) -> List<Text> { tab.texts(css(".ends button")) }

pub fn bars(tab: BrowserTab) -> List<Text> {
  (names, figures) = (tab.texts(css(".bars span")), tab.texts(css(".bars b")))
  List.filled_by(names.size, at => "{names[at]} {figures[at]}")
}

// Ann has 60, 30 and 10, and Bo has 20, 20 and 60. Cy's one answer doesn't connect.
pub fn split_committee() -> BrowserTab {
  tab = start_three(members: ["Ann", "Bo", "Cy"])
  answer(tab, [-2, -6, -3])
  tab.click("Answer as Bo")
  answer(tab, [1, 3])
  tab.click("Answer as Cy")
  answer(tab, [9])
  tab.click("Results")
  tab
}

pub fn link_to(shared: Decision) -> Text { "/#{links.prefix}{links.write(shared)}" }

// Ann has 60, 30 and 10, and Bo has no answers here.
pub fn chair_tab() -> BrowserTab {
  tab = start_three(members: ["Ann", "Bo"])
  answer(tab, [-2, -6, -3])
  tab
}

pub fn link_from_bo(answers: List<Answer>) -> Text {
  var sent = committee([answers])
  sent.rename_member(0, "Bo")
  link_to(sent)
}

// Bo has 20, 20 and 60.
pub fn reply() -> Text { link_from_bo([over(0, 1, 1), over(2, 0, 3), over(2, 1, 3)]) }

// The link that was last copied, as an address that a tab can open.
pub fn copied_address(tab: BrowserTab) -> Text { "/#{tab.copied()?.cut('#').1 else ""}" }

// Copies the link in the Share dialog, and closes that.
pub fn copy_address(tab: BrowserTab) -> Text {
  tab.click("Copy link")
  expect tab.is_visible("Copied.") and tab.copied() == tab.value("Link")
  tab.click("Close")
  copied_address(tab)
}

pub fn choose(shared: Decision = transport()) -> BrowserTab {
  tab = open_tab(link_to(shared))
  tab.click("Choose")
  tab
}

// Types an option's scores from its Cost on, with Enter after each.
pub fn score(tab: BrowserTab, option: Str, typed: [Str]) {
  for at, text in typed {
    tab.type("{option}: {["Cost", "Speed", "Quality"][at]}", text)
    tab.press("enter")
  }
}

// The weights are thirds, by which Van and Bike tie for first place.
pub fn tied_options() -> BrowserTab {
  var level = transport()
  level.remove_member(1)
  for (a, b) in [(0, 1), (0, 2), (1, 2)] { level.record(0, over(Size(a), Size(b), 1)) }
  tab = choose(level)
  score(tab, "Van", ["9", "3", "3"])
  score(tab, "Bike", ["3", "3", "9"])
  score(tab, "Train", ["4", "4", "4"])
  tab
}

pub fn scores_of(
  tab: BrowserTab,
  option: Str,
  priorities: [Str] = ["Cost", "Speed", "Quality"],
) -> Text {
  priorities.map(priority => tab.value("{option}: {priority}")).join(",")
}

pub fn standings(tab: BrowserTab) -> List<Text> { tab.texts(css(".standings header")) }

// The lines of the stage's CSV file, from its headings on, without their quotes.
pub fn download(tab: BrowserTab) -> List<Text> {
  tab.click("Download CSV")
  expect tab.downloads()[0].body.starts_with("\u{feff}")
  tab.downloads()[0].text().replace("\"", "").lines().map(line => "{line}")
}

pub fn overlap(a: BoundingBox, b: BoundingBox) -> Bool {
  a.x - b.width < b.x < a.x + a.width and a.y - b.height < b.y < a.y + a.height
}
