// What each tab keeps for itself: its stage and its turn. The turn's rules are in rules/turns.stet.
import json { Json }
import storage
import ./desk
import ./rules/tenures { Tenure }
import ./rules/turns { Event, Holder, Turn }

pub table Stage | label: Str {
  set_up        | "Set up"
  weigh         | "Weigh"
  results       | "Results"
  choose        | "Choose"
}

// Browsers already hold this layout, under this key, so a Turn is flattened to fit it.
data SavedTab {
  stage: Stage = :set_up,
  member: Text = "",
  tenure: (Int, Int) = (0, 0),
  is_by_default: Bool = false,
}

SavedTab is Json

live saved = storage.slot("place", SavedTab {}, area: :tab)

fn SavedTab.new(shown: Stage, held: Turn) -> SavedTab {
  holder = held.holder() else return SavedTab { stage: shown }
  SavedTab {
    stage: shown,
    member: holder.name,
    tenure: (holder.tenure.replacements, holder.tenure.departures),
    is_by_default: held is :by_default(_),
  }
}

fn SavedTab.turn(self) -> Turn {
  if @member.is_empty() { return :nobody }
  (replacements, departures) = @tenure
  holder = Holder { name: @member, tenure: Tenure { replacements, departures } }
  if @is_by_default { :by_default(holder) } else { :chosen(holder) }
}

pub live stage = @saved.value.stage
live turn = @saved.value.turn()
pub live seat = @turn.seat(desk.roster)

pub fn note(event: Event) {
  @saved.set(SavedTab(@stage, @turn.after(event, desk.roster)))
}

pub fn go_to(next: Stage) {
  if next == :weigh { weigh_after(:back_to_weigh) } else { show(next, @turn) }
}

pub fn start_weighing() { weigh_after(:start_weighing) }

pub fn hand_to(member: Str) { weigh_after(:choice(member)) }

fn weigh_after(event: Event) { show(:weigh, @turn.after(event, desk.roster)) }

fn show(next: Stage, held: Turn) {
  @saved.set(SavedTab(next, held))
  Window.scroll_to("top")
}
