// How far Undo and Redo reach.
import test_tabs { BrowserTab, css, open_tab }
import ./rules/answers { Answer }
import ./rules/samples { committee, over }
import ./steps {
  add_names, answer, chair_tab, choose, link_to, rename, reply, score, scores_of, set_up,
  start_three,
}

with test_tabs

test "a score, a rename and a removal are each one step to undo" {
  tab = choose()
  score(tab, "Bike", [""])
  rename(tab, "Bike", "Cycle", stage: "Choose")
  tab.click("Remove Van")
  expect scores_of(tab, "Cycle") == ",7,9" and scores_of(tab, "Train") == "6,10,4"
  tab.click("Undo")
  expect scores_of(tab, "Van") == "9,6,3"
  tab.click("Undo")
  expect scores_of(tab, "Bike") == ",7,9"
  tab.click("Undo")
  expect scores_of(tab, "Bike") == "4,7,9"
}

test "a double click removes one name, and that can be undone and redone" {
  tab = set_up(["Cost", "Speed"], [])
  tab.double_click("Remove Cost")
  expect tab.count(css(".names li")) == 1
  tab.click("Undo")
  expect tab.is_visible("Remove Cost")
  tab.click("Redo")
  expect not tab.is_visible("Remove Cost")
}

test "Undo and Redo work, and still end a turn, while the browser refuses to save" {
  tab = start_three(members: ["Ann", "Bo"])
  tab.set_storage_full(true)
  answer(tab, [-2, -6])
  for (step, count) in [("Undo", "1/3"), ("Undo", "0/3"), ("Redo", "1/3")] {
    tab.click(step)
    expect tab.texts(css(".seats small")) == [count, "0/3"]
  }

  rename(tab, "Bo", "Bob")
  rename(tab, "Ann", "Bo")
  for step in ["Undo", "Undo", "Weigh"] { tab.click(step) }
  expect tab.is_visible("Answer as Ann") and tab.is_visible("Who is answering?")
}

test "removing a name promises nothing of Undo" {
  tab = choose()
  (stage, name, lost) = each(
    ("Set up", "Cost", "answers and scores"),
    ("Set up", "Ann", "answers"),
    ("Choose", "Van", "scores"),
  )

  for step in [stage, "Remove {name}"] { tab.click(step) }
  expect tab.is_visible("Removed {name}, with any {lost}. If that was a mistake, try Undo now.")
}

test "Undo goes back 200 steps, and not past a reload" {
  set_time_limit(120s)
  tab = set_up([], [])
  for number in 1..=202 {
    tab.type("What are you deciding?", "{number}")
    tab.press("enter")
  }

  for _ in 0..200 { tab.click("Undo") }
  expect tab.is_disabled("Undo") and tab.value("What are you deciding?") == "2"
  tab.click("Redo")
  expect tab.is_enabled("Undo") and tab.is_enabled("Redo")
  tab.reload()
  expect tab.is_disabled("Undo") and tab.is_disabled("Redo")
}

test "Undo and Redo stop at another member's answer" {
  tab = start_three(members: ["Ann", "Bo"])
  answer(tab, [-2, -6, -3])
  tab.click("Hand over to Bo")
  expect tab.is_disabled("Undo")
  answer(tab, [1])
  tab.click("Undo")
  expect tab.is_disabled("Undo") and tab.is_enabled("Redo")
  expect tab.texts(css(".seats small")) == ["3/3", "0/3"]
  tab.click("Answer as Ann")
  expect tab.is_disabled("Redo")
  tab.click("Undo")
  expect tab.texts(css(".said"))
    == ["Cost matters 2× as much as Speed", "Cost matters 6× as much as Quality"]
}

test "adding a link's answers can be undone and redone in anyone's turn" {
  tab = chair_tab()
  tab.visit(reply())
  tab.click("Add answers")
  for (step, bo) in [("Weigh", "3/3"), ("Undo", "0/3"), ("Redo", "3/3")] {
    tab.click(step)
    expect tab.texts(css(".seats small")) == ["3/3", bo] and tab.is_visible("Thank you, Ann")
  }
}

type Move = hand_over | save | keep | forget | add_member | undo | redo
type Moves = List<Move> where it.size <= 10

// Both members have a circle, so there are answers to keep and to forget from the start.
fn tab_with_circles() -> BrowserTab {
  round: List<Answer> = [over(0, 1, 2), over(1, 2, 3), over(2, 0, 4)]
  tab = open_tab(link_to(committee([round, round])))
  tab.click("Review as A")

  // Otherwise Undo could take back the link, and the members with it.
  tab.reload()
  tab
}

fn make(move: Move, number: Int, tab: BrowserTab) {
  forget_button = css("tbody tr:first-child [data-tip=Forget]")
  match move {
    :save if tab.is_visible("Save answer") => answer(tab, [1])
    :keep if tab.is_visible("Keep my answer") => tab.click("Keep my answer")
    :forget if tab.is_visible(forget_button) => tab.click(forget_button)
    :add_member => {
      tab.click("Set up")
      add_names(tab, "New member", ["{number}"])
      tab.click("Weigh")
    }
    else => {}
  }
}

// The model has the member whose answer each step was, or "" for any other step.
fn may_take(steps: [Text], turn: Str) -> Bool { steps.last() == "" or steps.last() == turn }

test "on Weigh, a step can be undone or redone unless it's another member's answer" (moves: Moves) {
  set_time_limit(120s)
  tab = tab_with_circles()
  var done = List<Text>(), undone = List<Text>(), turn = "A"
  for number, move in moves {
    match move {
      :hand_over => {
        turn = if turn == "A" { "B" } else { "A" }
        tab.click("Answer as {turn}")
      }
      :undo => if may_take(done, turn) and done.pop() is some(step) {
        tab.click("Undo")
        undone.push(step)
      }
      :redo => if may_take(undone, turn) and undone.pop() is some(step) {
        tab.click("Redo")
        done.push(step)
      }
      else => {
        before = tab.stored(:unsent, "decision")
        make(move, number, tab)
        if tab.stored(:unsent, "decision") == before { continue }
        done.push(if move == :add_member { "" } else { turn })
        undone.clear()
      }
    }

    expect tab.is_enabled("Undo") == may_take(done, turn)
    expect tab.is_enabled("Redo") == may_take(undone, turn)
  }

  for other_stage in ["Set up", "Results"] {
    tab.click(other_stage)
    expect tab.is_disabled("Undo") == done.is_empty()
    expect tab.is_disabled("Redo") == undone.is_empty()
  }
}
