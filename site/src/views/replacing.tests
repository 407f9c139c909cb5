// What the page says before it takes away someone's work.
import test_tabs { css, open_tab }
import ../rules/decision { Decision }
import ../rules/example
import ../rules/links
import ../rules/samples { committee, transport }
import ../steps {
  answer, chair_tab, choose, copied_address, copy_address, link_to, rename, reply, score, set_up,
  standings, start_three,
}

with test_tabs

type Lack = nothing | options | members | priorities

fn lacking(lack: Lack) -> Decision {
  var made = transport()
  made.title = "Our next van"
  match lack {
    :nothing => {}
    :options => for _ in 0..3 { made.remove_option(0) }
    :members => for _ in 0..2 { made.remove_member(0) }
    :priorities => for _ in 0..2 { made.remove_priority(0) }
  }

  made
}

test "each way to replace a decision says that it may be lost, and has its link if Share would" {
  set_time_limit(120s)
  mine = lacking(Lack.all[each(0..Lack.all.size)])
  tab = open_tab(link_to(mine))
  tab.click("Set up")
  (can_share, saved) = (tab.is_enabled("Share"), tab.stored(:unsent, "decision"))
  match each("See a finished example", "Start a new decision", "a link") {
    "a link" => tab.visit(link_to(committee([[]])))
    button => tab.click(button)
  }

  expect tab.has_text(css("dialog"), "may be gone for good")
  expect not tab.has_text(css("dialog"), "Undo")
  expect tab.is_visible("Copy link") == can_share
  expect tab.has_text(css("dialog"), "copy its link first") == can_share
  if can_share {
    tab.click("Copy link")
    expect links.read(tab.copied()?.cut_text("#{links.prefix}").1 else "") == mine
  }

  tab.click("Cancel")
  expect tab.count(css("dialog")) == 0 and tab.stored(:unsent, "decision") == saved
}

test "someone's own work is only replaced if they agree, and can be had back" {
  tab = set_up(["Price"], [])
  tab.click("See a finished example")
  tab.click("Cancel")
  expect tab.is_visible("Remove Price")
  tab.click("Start a new decision")
  tab.click("Replace")
  expect not tab.is_visible("Remove Price")
  tab.click("Undo")
  expect tab.is_visible("Remove Price")
}

test "a decision that the example replaces can be had back from the link in the warning" {
  tab = start_three(members: ["Ann", "Bo"])
  answer(tab, [-2, -6, -3])
  for step in ["Set up", "See a finished example"] { tab.click(step) }
  expect tab.has_text(css("dialog"), "may be gone for good")
  for step in ["Copy link", "Replace"] { tab.click(step) }
  kept = copied_address(tab)
  other = open_tab(link_to(transport().only("Bo")))
  expect tab.is_disabled("Undo")
  other.visit(kept)
  other.click("Replace my decision")
  expect other.texts(css("thead th")) == ["Priority", "Group", "Ann"]
  expect other.is_visible("Exactly 6 : 3 : 1 before rounding.")
}

test "a link to another decision asks before it replaces this one" {
  address = link_to(example.office())
  tab = set_up(["Price"], [])
  tab.visit(address)
  tab.click("Cancel")
  expect tab.is_visible("Remove Price")
  tab.visit(address)
  tab.click("Replace my decision")
  expect tab.is_visible("Choosing our next office")
}

test "the page says what replacing the decision would drop" {
  tab = chair_tab()
  rename(tab, "Cost", "Price")
  tab.visit(reply())
  expect tab.is_visible("You have 2 members and 3 answers here. Replacing drops them.")
  tab.click("Add answers")
  tab.visit(reply())
  expect tab.is_visible("You have 2 members and 4 answers here. Replacing drops them.")
}

test "it counts the options that would be dropped too" {
  tab = open_tab(link_to(transport()))
  for step in ["Set up", "Remove Bo"] { tab.click(step) }
  tab.visit(link_to(transport()))
  expect tab.is_visible("You have 1 member, 3 answers and 3 options here. Replacing drops them.")
}

test "adding a link's answers keeps the scores here, and replacing takes the link's" {
  chair = choose()
  chair.click("Share")
  address = copy_address(chair)
  score(chair, "Van", ["8"])
  for step in ["Set up", "Remove Bo"] { chair.click(step) }
  chair.visit(address)
  chair.click("Bo: 3 answers coming in, none left out")
  (button, cost, total) = each(("Add answers", "8", "57.5"), ("Replace my decision", "9", "61.5"))
  for step in [button, "Choose"] { chair.click(step) }
  expect chair.value("Van: Cost") == cost and standings(chair)[2] == "3 Van {total}"
}
