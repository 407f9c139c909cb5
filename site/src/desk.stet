// The saved decision, and its history.
import storage
import extra/undo
import ./rules/answers { Answer, Pair }
import ./rules/decision { Decision }
import ./rules/example
import ./rules/tenures { Tenures }
import ./rules/turns { Roster }
import ./this_tab { Stage }

live saved =
  storage.slot("decision", Decision(), area: :unsent, on.outside_change: @history.clear())

// The tabs share this, and Undo never winds it back.
live tenures = storage.slot("tenures", Tenures(), area: :unsent)

// What made a version. An answer's step saves, keeps or forgets it.
type Step = answer(seat: Size) | replacement | other

// The decision is frozen so that the history is cheap to copy.
data Version { decision: Frozen<Decision>, made_by: Step }

var history = undo.History<Version>.new(max_steps: 200)
var last_step = Step.other

pub live decision = @saved.value
pub live title = if @decision.title.is_empty() { "What matters most?" } else { @decision.title }
pub live roster = Roster { names: @decision.member_names(), tenures: @tenures.value }
pub live is_example = example.is_office(@decision)
pub live has_own_work = @decision != Decision() and not @is_example
pub live is_unreadable = @saved.is_unreadable
pub live can_undo = @history.can_undo() and is_allowed(@last_step)
pub live can_redo = @history.can_redo() and is_allowed(next_step(copy @history))

// On Weigh, an answer can only be undone or redone in its own member's turn.
fn is_allowed(step: Step) -> Bool {
  if step is :answer(author) and this_tab.stage == :weigh { author == this_tab.seat } else { true }
}

// The only way to see the next version is to redo it, so this does that on a copy.
fn next_step(take trial: undo.History<Version>) -> Step {
  var next = Version { decision: Frozen.of(Decision()), made_by: :other }
  trial.redo(edit next)
  next.made_by
}

// Saves a change as one step that can be undone.
pub fn change<E>(make_change: pure fn(edit Decision) fails E, step: Step = :other) fails E {
  before = @saved.change(it => {
    was = copy it
    make_change(edit it)
    was
  })

  if before == @saved.value { return }
  end_tenures(before, step)
  @history.record(Version { decision: Frozen.of(before), made_by: @last_step })
  @last_step = step
}

// This follows each step, whether it's taken, undone or redone.
fn end_tenures(before: Decision, step: Step) {
  (was, now) = (before.member_names(), @saved.value.member_names())
  if step == :replacement {
    @tenures.change(it => it.note_replacement())
  } else if was != now {
    @tenures.change(it => it.note_edit(was, now))
  }
}

pub fn give(member: Size, answer: Answer) {
  change(it => it.give(member, answer), step: :answer(member))
  this_tab.note(:answer)
}

pub fn forget(member: Size, pair: Pair) {
  change(it => it.forget(member, pair), step: :answer(member))
}

pub fn rename_member(member: Size, typed: Str) {
  has_turn = member == this_tab.seat
  change(it => it.rename_member(member, typed))
  if has_turn {
    this_tab.note(:holder_renamed(@decision.members[member].name))
  }
}

pub fn open(next: Decision, first_stage: Stage) {
  change(it => it = next, step: :replacement)
  this_tab.note(:replacement)
  this_tab.go_to(first_stage)
}

pub fn step_back() {
  var version = current_version()
  if @history.undo(edit version) { restore(version, @last_step) }
}

pub fn step_forward() {
  var version = current_version()
  if @history.redo(edit version) { restore(version, version.made_by) }
}

fn current_version() -> Version {
  Version { decision: Frozen.of(@saved.value), made_by: @last_step }
}

// `crossed` is the step between that version and this.
fn restore(version: Version, crossed: Step) {
  before = copy @saved.value
  @saved.set(version.decision)
  end_tenures(before, crossed)
  @last_step = version.made_by
}
