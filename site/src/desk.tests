import test_tabs { BrowserTab, css, open_tab }
import ./rules/samples { committee, over }
import ./steps { add_names, answer, link_to, start_three }

with test_tabs

test "Undo and Redo stop at another member's answer" {
  tab = start_three(members: ["Ann", "Bo"])
  answer(tab, [-2, -6, -3])
  tab.click("Hand over to Bo")
  expect tab.is_disabled("Undo")
  answer(tab, [1])
  tab.click("Undo")
  expect tab.is_disabled("Undo") and tab.is_enabled("Redo")
  expect tab.texts(css(".seats small")) == ["3/3", "0/3"]
  tab.click("Answer as Ann")
  expect tab.is_disabled("Redo")
  tab.click("Undo")
  expect tab.texts(css(".said"))
    == ["Cost matters 2× as much as Speed", "Cost matters 6× as much as Quality"]
}

type Move = hand_over | save | keep | forget | add_member | undo | redo
type Moves = List<Move> where it.size <= 10

// Both members have a circle, so there are answers to keep and to forget from the start.
fn tab_with_circles() -> BrowserTab {
  round: List<Answer> = [over(0, 1, 2), over(1, 2, 3), over(2, 0, 4)]
  tab = open_tab(link_to(committee([round, round])))
  tab.click("Review as A")

  // Otherwise Undo could take back the link, and the members with it.
  tab.reload()
  tab
}

fn make(move: Move, number: Int, tab: BrowserTab) {
  forget_button = css("tbody tr:first-child [data-tip=Forget]")
  match move {
    :save if tab.is_visible("Save answer") => answer(tab, [1])
    :keep if tab.is_visible("Keep my answer") => tab.click("Keep my answer")
    :forget if tab.is_visible(forget_button) => tab.click(forget_button)
    :add_member => {
      tab.click("Set up")
      add_names(tab, "New member", ["{number}"])
      tab.click("Weigh")
    }
    else => {}
  }
}

// The model has the member whose answer each step was, or "" for any other step.
fn may_take(steps: [Text], turn: Str) -> Bool { steps.last() == "" or steps.last() == turn }

test "on Weigh, a step can be undone or redone unless it's another member's answer" (moves: Moves) {
  set_time_limit(120s)
  tab = tab_with_circles()
  var done = List<Text>(), undone = List<Text>(), turn = "A"
  for number, move in moves {
    match move {
      :hand_over => {
        turn = if turn == "A" { "B" } else { "A" }
        tab.click("Answer as {turn}")
      }
      :undo => if may_take(done, turn) and done.pop() is some(step) {
        tab.click("Undo")
        undone.push(step)
      }
      :redo => if may_take(undone, turn) and undone.pop() is some(step) {
        tab.click("Redo")
        done.push(step)
      }
      else => {
        before = tab.stored(:unsent, "decision")
        make(move, number, tab)
        if tab.stored(:unsent, "decision") == before { continue }
        done.push(if move == :add_member { "" } else { turn })
        undone.clear()
      }
    }

    expect tab.is_enabled("Undo") == may_take(done, turn)
    expect tab.is_enabled("Redo") == may_take(undone, turn)
  }

  for other_stage in ["Set up", "Results"] {
    tab.click(other_stage)
    expect tab.is_disabled("Undo") == done.is_empty()
    expect tab.is_disabled("Redo") == undone.is_empty()
  }
}
