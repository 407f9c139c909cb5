// The page's state: the saved decision, its history, and where this tab is in it.
import json { Json }
import storage
import extra/undo
import ./rules/answers { Answer, Pair }
import ./rules/decision { Decision, find_name }
import ./rules/example
import ./rules/tenures { Tenure, Tenures }

pub table Stage | label: Str {
  set_up        | "Set up"
  weigh         | "Weigh"
  results       | "Results"
  choose        | "Choose"
}

live saved =
  storage.slot("decision", Decision(), area: :unsent, on.outside_change: @history.clear())

// The tabs share this, and Undo never winds it back.
live tenures = storage.slot("tenures", Tenures(), area: :unsent)

// What made a version. An answer's step saves, keeps or forgets it.
type Step = answer(seat: Size) | replacement | other

// The decision is frozen so that the history is cheap to copy.
data Version { decision: Frozen<Decision>, made_by: Step }

var history = undo.History<Version>.new(max_steps: 200)
var last_step = Step.other

// Each tab keeps its own place. It knows the member by their name and its tenure, since another tab
// may remove the ones that come before. The name is empty until someone has had a turn. A lone
// member has it by default, which only counts while they're alone, until they're chosen or answer.
data Place {
  stage: Stage = :set_up,
  member: Text = "",
  tenure: Tenure = (0, 0),
  is_by_default: Bool = false,
}

Place is Json

live place = storage.slot("place", Place {}, area: :tab)

pub live decision = @saved.value
pub live title = if @decision.title.is_empty() { "What matters most?" } else { @decision.title }
pub live stage = @place.value.stage
pub live seat = if has_lapsed(@place.value) { none } else { @namesake }
live namesake = find_name(@decision.member_names(), @place.value.member)
pub live is_example = example.is_office(@decision)
pub live has_own_work = @decision != Decision() and not @is_example
pub live is_unreadable = @saved.is_unreadable
pub live can_undo = @history.can_undo() and is_allowed(@last_step)
pub live can_redo = @history.can_redo() and is_allowed(next_step(copy @history))

fn has_lapsed(held: Place) -> Bool {
  held.tenure != @tenures.value.current(held.member)
    or (held.is_by_default and @decision.members.size > 1)
}

// On Weigh, an answer can only be undone or redone in its own member's turn.
fn is_allowed(step: Step) -> Bool {
  if step is :answer(author) and @stage == :weigh { author == @seat } else { true }
}

// The only way to see the next version is to redo it, so this does that on a copy.
fn next_step(take trial: undo.History<Version>) -> Step {
  var next = Version { decision: Frozen.of(Decision()), made_by: :other }
  trial.redo(edit next)
  next.made_by
}

fn move_to(next: Place) {
  @place.set(next)
  Window.scroll_to("top")
}

fn turn_of(member: Str) -> Place {
  Place { stage: :weigh, member, tenure: @tenures.value.current(member) }
}

pub fn go_to(next: Stage) {
  was_anothers = not @place.value.member.is_empty() and @namesake is none
  if next == :weigh and not was_anothers { return start_weighing() }
  move_to(Place { ..@place.value, stage: next })
}

// Only a lone member gets the turn without being chosen.
pub fn start_weighing() {
  if @seat is none and @decision.members is [lone] {
    move_to(Place { ..turn_of(lone.name), is_by_default: true })
  } else {
    move_to(Place { ..@place.value, stage: :weigh })
  }
}

pub fn hand_to(member: Str) { move_to(turn_of(member)) }

// Saves a change as one step that can be undone.
pub fn change<E>(make_change: pure fn(edit Decision) fails E, step: Step = :other) fails E {
  before = @saved.change(it => {
    was = copy it
    make_change(edit it)
    was
  })

  if before == @saved.value { return }
  end_tenures(before, step)
  @history.record(Version { decision: Frozen.of(before), made_by: @last_step })
  @last_step = step
}

// This follows each step, whether it's taken, undone or redone.
fn end_tenures(before: Decision, step: Step) {
  (was, now) = (before.member_names(), @saved.value.member_names())
  if step == :replacement {
    @tenures.change(it => it.note_replacement())
  } else if was != now {
    @tenures.change(it => it.note_edit(was, now))
  }
}

pub fn give(member: Size, answer: Answer) {
  change(it => it.give(member, answer), step: :answer(member))
  @place.set(Place { ..@place.value, is_by_default: false })
}

pub fn forget(member: Size, pair: Pair) {
  change(it => it.forget(member, pair), step: :answer(member))
}

// The turn is kept by name, so it has to follow the new one.
pub fn rename_member(member: Size, typed: Str) {
  has_turn = member == @seat
  change(it => it.rename_member(member, typed))
  if has_turn {
    name = @decision.members[member].name
    @place.set(Place { ..@place.value, member: name, tenure: @tenures.value.current(name) })
  }
}

pub fn open(next: Decision, first_stage: Stage) {
  change(it => it = next, step: :replacement)
  @place.set(Place {})
  go_to(first_stage)
}

pub fn step_back() {
  var version = current_version()
  if @history.undo(edit version) { restore(version, @last_step) }
}

pub fn step_forward() {
  var version = current_version()
  if @history.redo(edit version) { restore(version, version.made_by) }
}

fn current_version() -> Version {
  Version { decision: Frozen.of(@saved.value), made_by: @last_step }
}

// `crossed` is the step between that version and this.
fn restore(version: Version, crossed: Step) {
  before = copy @saved.value
  @saved.set(version.decision)
  end_tenures(before, crossed)
  @last_step = version.made_by
}
