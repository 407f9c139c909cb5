// The page's state: the saved decision, its history, and where this tab is in it.
import storage
import extra/undo
import ./rules/decision { Decision }

pub table Stage | label: Str {
  set_up        | "Set up"
}

live saved =
  storage.slot("decision", Decision(), area: :unsent, on.outside_change: @history.clear())

var history = undo.History<Decision>.new(max_steps: 200)

pub var stage = Stage.set_up

pub live decision = @saved.value
pub live can_undo = @history.can_undo()
pub live can_redo = @history.can_redo()

pub fn go_to(next: Stage) { @stage = next }

// Saves a change as one step that can be undone.
pub fn change<E>(make_change: pure fn(edit Decision) fails E) fails E {
  before = @saved.change(it => {
    was = copy it
    make_change(edit it)
    was
  })

  if before != @saved.value { @history.record(before) }
}

pub fn step_back() {
  var restored = copy @saved.value
  if @history.undo(edit restored) { @saved.set(restored) }
}

pub fn step_forward() {
  var restored = copy @saved.value
  if @history.redo(edit restored) { @saved.set(restored) }
}
