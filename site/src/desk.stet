// What the tabs share: the saved decision, and the steps that change it.
import storage
import ./history
import ./rules/answers { Answer, Pair }
import ./rules/decision { Decision }
import ./rules/example
import ./rules/tenures { Tenures }
import ./rules/turns { Roster }
import ./this_tab { Stage }

// An answer's step saves, keeps or forgets it.
pub type Step = answer(seat: Size) | replacement | other

live saved = storage.slot("decision", Decision(), area: :unsent, on.outside_change: history.clear())

// Undo never winds this back.
live tenures = storage.slot("tenures", Tenures(), area: :unsent)

pub live decision = @saved.value
pub live title = if @decision.title.is_empty() { "What matters most?" } else { @decision.title }
pub live roster = Roster { names: @decision.member_names(), tenures: @tenures.value }
pub live is_example = example.is_office(@decision)
pub live has_own_work = @decision != Decision() and not @is_example
pub live is_unreadable = @saved.is_unreadable

// Nothing else writes the decision, so a name can't leave the list without ending its tenure. This
// returns the decision as it was, or none if nothing changed.
fn save<E>(make_change: pure fn(edit Decision) fails E, step: Step) -> Decision? fails E {
  before = @saved.change(it => {
    was = copy it
    make_change(edit it)
    was
  })

  if before == @saved.value { return none }
  (had, has) = (before.member_names(), @saved.value.member_names())
  if step == :replacement {
    @tenures.change(it => it.note_replacement())
  } else if had != has {
    @tenures.change(it => it.note_edit(had, has))
  }

  before
}

// Saves a change as one step that can be undone.
pub fn change<E>(make_change: pure fn(edit Decision) fails E, step: Step = :other) fails E {
  if save(make_change, step) is some(before) { history.record(before, step) }
}

// Saves the version that undoing or redoing a step leads to.
pub fn restore(version: Decision, crossed: Step) { _ = save(it => it = version, crossed) }

pub fn give(member: Size, answer: Answer) {
  change(it => it.give(member, answer), step: :answer(member))
  this_tab.note(:answer)
}

pub fn forget(member: Size, pair: Pair) {
  change(it => it.forget(member, pair), step: :answer(member))
}

pub fn rename_member(member: Size, typed: Str) {
  has_turn = member == this_tab.seat
  change(it => it.rename_member(member, typed))
  if has_turn {
    this_tab.note(:holder_renamed(@decision.members[member].name))
  }
}

pub fn open(next: Decision, first_stage: Stage) {
  change(it => it = next, step: :replacement)
  this_tab.note(:replacement)
  this_tab.go_to(first_stage)
}
