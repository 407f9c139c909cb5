// All that's known about one decision: its priorities, its members and their answers.
import json { Json }
import unicode
import ./answers { Answer, Pair, are_within, max_priorities }

pub const max_name_length = 40
pub const max_title_length = 120

pub type Refusal = blank | too_long | taken | too_many

pub data Member { name: Text, answers: List<Answer> = [] }
pub Member is Json

pub type Decision {
  pub title: Text,
  pub readonly priorities: List<Text>,
  pub readonly members: List<Member>,
}
  claim @priorities.size <= max_priorities
  claim every member in @members { are_within(@priorities.size, member.answers) }
  claim every member in @members { has_no_repeats(member.answers) }
  // Links and turns find priorities and members by name.
  claim are_distinct(@priorities)
  claim are_distinct(@members.map(member => member.name))

pub Decision is Json

fn has_no_repeats(answers: [Answer]) -> Bool {
  every later in 0..answers.size {
    every earlier in 0..later { not answers[earlier].is_about(answers[later].pair()) }
  }
}

fn are_distinct(names: [Text]) -> Bool {
  every later in 0..names.size {
    every earlier in 0..later { not is_same_name(names[earlier], names[later]) }
  }
}

pub fn Decision.new() -> Decision { Decision { title: "", priorities: [], members: [] } }

pub fn Decision.is_ready(self) -> Bool { @priorities.size >= 2 and not @members.is_empty() }

pub fn Decision.member_names(self) -> List<Text> { @members.map(member => member.name) }

pub fn Decision.add_priority(edit self, typed: Str) {
  if @priorities.size == max_priorities { fail Refusal.too_many }
  @priorities.push(checked_name(typed, @priorities))
}

pub fn Decision.rename_priority(edit self, priority: Size, typed: Str) {
  @priorities[priority] = checked_name(typed, @priorities, replaces: priority)
}

// The answers about the other priorities are kept, and follow them to their new places.
pub fn Decision.remove_priority(edit self, priority: Size) {
  claim every at, name in old @priorities {
    at == priority or @priorities[closed_up(at, priority)] == name
  }

  _ = @priorities.remove(priority)
  @members = @members.map(member => Member { ..member, answers: without(member.answers, priority) })
}

fn without(answers: [Answer], gone: Size) -> List<Answer> {
  answers.filter(answer => not answer.mentions(gone)).map(answer => Answer {
    ..answer,
    heavier: closed_up(answer.heavier, gone),
    lighter: closed_up(answer.lighter, gone),
  })
}

fn closed_up(priority: Size, gone: Size) -> Size {
  if priority > gone { priority - 1 } else { priority }
}

pub fn Decision.add_member(edit self, typed: Str) {
  @members.push(Member { name: checked_name(typed, @member_names()) })
}

pub fn Decision.rename_member(edit self, member: Size, typed: Str) {
  @members[member].name = checked_name(typed, @member_names(), replaces: member)
}

pub fn Decision.remove_member(edit self, member: Size) { _ = @members.remove(member) }

// Takes the place of any answer that the member gave about the same pair.
pub fn Decision.record(edit self, member: Size, answer: Answer) {
  require member < @members.size and max(answer.heavier, answer.lighter) < @priorities.size
  claim @members[member].answers.has(answer)

  // Answering never loses an answer about another pair, or touches anyone else's.
  claim every given in old @members[member].answers {
    given.is_about(answer.pair()) or @members[member].answers.has(given)
  }

  claim every other in 0..old @members.size {
    other == member or @members[other] == (old @members)[other]
  }

  @forget(member, answer.pair())
  @members[member].answers.push(answer)
}

pub fn Decision.forget(edit self, member: Size, pair: Pair) {
  @members[member].answers.retain(answer => not answer.is_about(pair))
}

// The same decision, without the other members.
pub fn Decision.only(self, name: Str) -> Decision {
  Decision { ..self, members: @members.filter(member => member.name == name) }
}

// Adds a member with their answers, which replace those of any member who has that name.
pub fn Decision.adopt(edit self, member: Member) {
  seat = find_name(@member_names(), member.name) else @members.size
  if seat == @members.size { @members.push(Member { name: member.name }) }
  @members[seat].answers.clear()
  for answer in member.answers { @record(seat, answer) }
}

pub fn is_same_name(a: Str, b: Str) -> Bool { unicode.name_key(a) == unicode.name_key(b) }

pub fn find_name(names: [Text], name: Str) -> Size? {
  names.find_where(other => is_same_name(other, name))
}

// Looking up a name never lands on another member, or another priority.
pub proof fn names_find_their_owners(decided: Decision, at: Size) {
  claim if at < decided.members.size {
    find_name(decided.member_names(), decided.members[at].name) == at
  }

  claim if at < decided.priorities.size {
    find_name(decided.priorities, decided.priorities[at]) == at
  }
}

fn checked_name(typed: Str, names: [Text], replaces: Size? = none) -> Text {
  name = unicode.trim(typed)
  if name.is_empty() { fail Refusal.blank }
  if name.char_count() > max_name_length { fail Refusal.too_long }
  if find_name(names, name) is some(holder) and holder != replaces { fail Refusal.taken }
  name
}
