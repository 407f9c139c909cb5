// The page's state: the saved decision, its history, and where this tab is in it.
import json { Json }
import storage
import extra/undo
import ./rules/answers { Answer, Pair }
import ./rules/decision { Decision, find_name }
import ./rules/example

pub table Stage | label: Str {
  set_up        | "Set up"
  weigh         | "Weigh"
  results       | "Results"
  choose        | "Choose"
}

live saved =
  storage.slot("decision", Decision(), area: :unsent, on.outside_change: @history.clear())

// `author` is the seat of the member whose answer made this version, and none after any other step.
// The decision is frozen so that the history is cheap to copy.
data Version { decision: Frozen<Decision>, author: Size? }

var history = undo.History<Version>.new(max_steps: 200)
var last_author: Size? = none

// Each tab keeps its own place. It knows the member by name, since another tab may remove the ones
// that come before. The name is empty until someone has had a turn. A lone member has it by
// default, which only counts while they're alone, until they're chosen or they answer.
data Place { stage: Stage = :set_up, member: Text = "", is_by_default: Bool = false }
Place is Json

live place = storage.slot("place", Place {}, area: :tab)

pub live decision = @saved.value
pub live title = if @decision.title.is_empty() { "What matters most?" } else { @decision.title }
pub live stage = @place.value.stage

pub live seat = if @place.value.is_by_default and @decision.members.size > 1 {
  none
} else {
  find_name(@decision.member_names(), @place.value.member)
}

pub live is_example = example.is_office(@decision)
pub live has_own_work = @decision != Decision() and not @is_example
pub live is_unreadable = @saved.is_unreadable
pub live can_undo = @history.can_undo() and is_allowed(@last_author)
pub live can_redo = @history.can_redo() and is_allowed(next_author(copy @history))

// On Weigh, an answer can only be undone or redone in its own member's turn.
fn is_allowed(author: Size?) -> Bool { @stage != :weigh or author is none or author == @seat }

// The only way to see the next version is to redo it, so this does that on a copy.
fn next_author(take trial: undo.History<Version>) -> Size? {
  var next = Version { decision: Frozen.of(Decision()), author: none }
  trial.redo(edit next)
  next.author
}

fn move_to(next: Place) {
  @place.set(next)
  Window.scroll_to("top")
}

pub fn go_to(next: Stage) {
  if next == :weigh and @place.value.member.is_empty() { return start_weighing() }
  move_to(Place { ..@place.value, stage: next })
}

// Only a lone member gets the turn without being chosen.
pub fn start_weighing() {
  if @seat is none and @decision.members is [lone] {
    move_to(Place { stage: :weigh, member: lone.name, is_by_default: true })
  } else {
    move_to(Place { ..@place.value, stage: :weigh })
  }
}

pub fn hand_to(member: Str) { move_to(Place { stage: :weigh, member }) }

// Saves a change as one step that can be undone.
pub fn change<E>(make_change: pure fn(edit Decision) fails E, author: Size? = none) fails E {
  before = @saved.change(it => {
    was = copy it
    make_change(edit it)
    was
  })

  if before == @saved.value { return }
  @history.record(Version { decision: Frozen.of(before), author: @last_author })
  @last_author = author
}

pub fn give(member: Size, answer: Answer) {
  change(it => it.give(member, answer), author: member)
  @place.set(Place { ..@place.value, is_by_default: false })
}

pub fn forget(member: Size, pair: Pair) { change(it => it.forget(member, pair), author: member) }

// The turn is kept by name, so it has to follow the new one.
pub fn rename_member(member: Size, typed: Str) {
  has_turn = member == @seat
  change(it => it.rename_member(member, typed))
  if has_turn { @place.set(Place { ..@place.value, member: typed }) }
}

pub fn open(next: Decision, first_stage: Stage) {
  change(it => it = next)
  @place.set(Place {})
  go_to(first_stage)
}

pub fn step_back() {
  var version = current_version()
  if @history.undo(edit version) { restore(version) }
}

pub fn step_forward() {
  var version = current_version()
  if @history.redo(edit version) { restore(version) }
}

fn current_version() -> Version {
  Version { decision: Frozen.of(@saved.value), author: @last_author }
}

fn restore(version: Version) {
  @saved.set(version.decision)
  @last_author = version.author
}
