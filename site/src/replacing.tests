// What the page says before it takes away someone's work, and how far Undo reaches.
import test_tabs { css, open_tab }
import ./rules/decision { Decision }
import ./rules/links
import ./rules/samples { committee, transport }
import ./steps { choose, link_to, set_up }

with test_tabs

type Lack = nothing | options | members | priorities

fn lacking(lack: Lack) -> Decision {
  var made = transport()
  made.title = "Our next van"
  match lack {
    :nothing => {}
    :options => for _ in 0..3 { made.remove_option(0) }
    :members => for _ in 0..2 { made.remove_member(0) }
    :priorities => for _ in 0..2 { made.remove_priority(0) }
  }

  made
}

test "each way to replace a decision says that it may be lost, and has its link if Share would" {
  set_time_limit(120s)
  mine = lacking(Lack.all[each(0..Lack.all.size)])
  tab = open_tab(link_to(mine))
  tab.click("Set up")
  (can_share, saved) = (tab.is_enabled("Share"), tab.stored(:unsent, "decision"))
  match each("See a finished example", "Start a new decision", "a link") {
    "a link" => tab.visit(link_to(committee([[]])))
    button => tab.click(button)
  }

  expect tab.has_text(css("dialog"), "may be gone for good")
  expect not tab.has_text(css("dialog"), "Undo")
  expect tab.is_visible("Copy link") == can_share
  expect tab.has_text(css("dialog"), "copy its link first") == can_share
  if can_share {
    tab.click("Copy link")
    expect links.read(tab.copied()?.cut_text("#{links.prefix}").1 else "") == mine
  }

  tab.click("Cancel")
  expect tab.count(css("dialog")) == 0 and tab.stored(:unsent, "decision") == saved
}

test "removing a name promises nothing of Undo" {
  tab = choose()
  (stage, name, lost) = each(
    ("Set up", "Cost", "answers and scores"),
    ("Set up", "Ann", "answers"),
    ("Choose", "Van", "scores"),
  )

  for step in [stage, "Remove {name}"] { tab.click(step) }
  expect tab.is_visible("Removed {name}, with any {lost}. If that was a mistake, try Undo now.")
}

test "Undo goes back 200 steps, and not past a reload" {
  set_time_limit(120s)
  tab = set_up([], [])
  for number in 1..=202 {
    tab.type("What are you deciding?", "{number}")
    tab.press("enter")
  }

  for _ in 0..200 { tab.click("Undo") }
  expect tab.is_disabled("Undo") and tab.value("What are you deciding?") == "2"
  tab.click("Redo")
  expect tab.is_enabled("Undo") and tab.is_enabled("Redo")
  tab.reload()
  expect tab.is_disabled("Undo") and tab.is_disabled("Redo")
}
