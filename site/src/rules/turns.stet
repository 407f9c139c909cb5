// Whose turn it is to answer, in one tab. These are all of the rules, and their aim is that
// nobody's answer is saved under another's name.
import ./naming { find_name }
import ./tenures { Tenure, Tenures }

// The members' names as they are now, and the tenure that each name is in.
pub data Roster { names: List<Text>, tenures: Tenures }

// A seat wouldn't do to say who someone is, since another tab may remove those who come before.
pub data Holder { name: Text, tenure: Tenure }

// Who was last given the turn, and how. `seat` says whether they still have it.
pub type Turn = nobody | chosen(Holder) | by_default(Holder)

// What can happen in a tab to change its turn.
pub type Event =
  | choice(name: Text)
  | start_weighing
  | back_to_weigh
  | answer
  | holder_renamed(name: Text)
  | replacement

fn Roster.holder(self, name: Str) -> Holder { Holder { name, tenure: @tenures.current(name) } }

pub fn Turn.holder(self) -> Holder? {
  match self {
    :nobody => none
    :chosen(holder) | :by_default(holder) => holder
  }
}

// Where the member whose turn it is comes in the list. If it's none, the page asks who is
// answering.
pub fn Turn.seat(self, roster: Roster) -> Size? {
  holder = try @holder()

  // Once a name has left the list, whoever has it may be someone else.
  if holder != roster.holder(holder.name) { return none }

  // Nobody chose this member, so the turn only counts while there's no other to choose.
  if self is :by_default(_) and roster.names.size > 1 { return none }
  find_name(roster.names, holder.name)
}

// `roster` is as the event left it.
pub fn Turn.after(self, event: Event, roster: Roster) -> Turn {
  match event {
    :choice(name) => :chosen(roster.holder(name))
    :start_weighing => @or_lone_member(roster)

    // "Start weighing" is a fresh start, but the Weigh tab and "Go on weighing" pick up where
    // someone left off. If their name has gone, they may still be at the device, and not be the one
    // who's left.
    :back_to_weigh => if @is_name_gone(roster) { self } else { @or_lone_member(roster) }

    // To answer under a name is as good as choosing it.
    :answer => if self is :by_default(holder) { :chosen(holder) } else { self }
    :holder_renamed(name) => match self {
      :nobody => self
      :chosen(_) => :chosen(roster.holder(name))
      :by_default(_) => :by_default(roster.holder(name))
    }
    :replacement => :nobody
  }
}

// Only a lone member gets the turn without being chosen.
fn Turn.or_lone_member(self, roster: Roster) -> Turn {
  if @seat(roster) is none and roster.names is [lone] {
    :by_default(roster.holder(lone))
  } else {
    self
  }
}

fn Turn.is_name_gone(self, roster: Roster) -> Bool {
  @holder() is some(holder) and find_name(roster.names, holder.name) is none
}
