// Undo and Redo, for the steps that were taken in this tab.
import extra/undo
import ./desk { Step }
import ./rules/decision { Decision }
import ./this_tab

// The decision is frozen so that the history is cheap to copy.
data Version { decision: Frozen<Decision>, made_by: Step }

var versions = undo.History<Version>.new(max_steps: 200)
var last_step = Step.other

pub live can_undo = @versions.can_undo() and is_allowed(@last_step)
pub live can_redo = @versions.can_redo() and is_allowed(next_step(copy @versions))

// On Weigh, an answer can only be undone or redone in its own member's turn.
fn is_allowed(step: Step) -> Bool {
  if step is :answer(author) and this_tab.stage == :weigh { author == this_tab.seat } else { true }
}

// The only way to see the next version is to redo it, so this does that on a copy.
fn next_step(take trial: undo.History<Version>) -> Step {
  var next = Version { decision: Frozen.of(Decision()), made_by: :other }
  trial.redo(edit next)
  next.made_by
}

pub fn record(take before: Decision, step: Step) {
  @versions.record(Version { decision: Frozen.of(before), made_by: @last_step })
  @last_step = step
}

pub fn clear() { @versions.clear() }

pub fn step_back() {
  var version = current_version()
  if @versions.undo(edit version) { restore(version, @last_step) }
}

pub fn step_forward() {
  var version = current_version()
  if @versions.redo(edit version) { restore(version, version.made_by) }
}

fn current_version() -> Version {
  Version { decision: Frozen.of(desk.decision), made_by: @last_step }
}

// `crossed` is the step between that version and this.
fn restore(version: Version, crossed: Step) {
  desk.restore(version.decision, crossed)
  @last_step = version.made_by
}
