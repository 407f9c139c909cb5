// All that's known about one decision: its priorities, its members' answers and its options.
import json { Json }
import unicode
import ./answers { Answer, Pair, are_within, max_priorities }
import ./circles { Circle }
import ./naming { Refusal, checked_name, find_name, is_free, is_same_name }
import ./scores { Option, Score, max_options }
import ./second_looks { are_open_to_question, comes_from, is_kept, reopened }

pub const max_title_length = 120

pub data Member { name: Text, answers: List<Answer> = [] }
pub Member is Json

pub type Decision {
  pub title: Text,
  pub readonly priorities: List<Text>,
  pub readonly members: List<Member>,
  pub readonly options: List<Option> = [],
}
  claim @priorities.size <= max_priorities
  claim every member in @members { are_within(@priorities.size, member.answers) }
  claim every member in @members { has_no_repeats(member.answers) }
  // Links and turns find priorities and members by name.
  claim are_distinct(@priorities)
  claim are_distinct(@members.map(member => member.name))
  claim @options.size <= max_options
  claim every option in @options { option.scores.size == @priorities.size }
  claim are_distinct(@options.map(option => option.name))

pub Decision is Json

pub fn has_no_repeats(answers: [Answer]) -> Bool {
  every later in 0..answers.size {
    every earlier in 0..later { not answers[earlier].is_about(answers[later].pair()) }
  }
}

fn are_distinct(names: [Text]) -> Bool {
  every later in 0..names.size {
    every earlier in 0..later { not is_same_name(names[earlier], names[later]) }
  }
}

// Two answers say the same thing about priorities of the same names, each in its own list.
spec fn says_the_same(a: Answer, a_names: [Text], b: Answer, b_names: [Text]) -> Bool {
  max(a.heavier, a.lighter) < a_names.size
    and max(b.heavier, b.lighter) < b_names.size
    and is_same_name(a_names[a.heavier], b_names[b.heavier])
    and is_same_name(a_names[a.lighter], b_names[b.lighter])
    and a.times == b.times
    and a.is_confirmed == b.is_confirmed
}

// Nothing differs but this member's answers.
spec fn differs_only_in(member: Size, was: Decision, now: Decision) -> Bool {
  now.title == was.title
    and now.priorities == was.priorities
    and now.options == was.options
    and now.members.size == was.members.size
    and (every seat, held in was.members {
      if seat == member { now.members[seat].name == held.name } else { now.members[seat] == held }
    })
}

pub fn Decision.new() -> Decision { Decision { title: "", priorities: [], members: [] } }

pub fn Decision.is_ready(self) -> Bool { @priorities.size >= 2 and not @members.is_empty() }

pub fn Decision.member_names(self) -> List<Text> { @members.map(member => member.name) }

pub fn Decision.option_names(self) -> List<Text> { @options.map(option => option.name) }

pub fn Decision.add_priority(edit self, typed: Str) {
  claim never panics
  claim terminates
  claim succeeds
    == (old @priorities.size < max_priorities and is_free(typed, old @priorities, none))
  claim @members == old @members
  claim if fails {
    self == old self
  } else {
    @priorities == old @priorities + [unicode.trim(typed)]
  }

  // Each option keeps its scores, and has a blank for the new priority.
  claim @options.size == old @options.size
  claim if succeeds {
    every at, was in old @options {
      @options[at].name == was.name and @options[at].scores == was.scores + [none]
    }
  }

  if @priorities.size == max_priorities { fail Refusal.too_many }
  @priorities.push(checked_name(typed, @priorities))
  for edit option in @options { option.scores.push(none) }
}

pub fn Decision.rename_priority(edit self, priority: Size, typed: Str) {
  require priority < @priorities.size
  claim never panics
  claim terminates
  claim succeeds == is_free(typed, old @priorities, priority)
  claim @members == old @members and @options == old @options
  claim if fails {
    self == old self
  } else {
    @priorities == (old @priorities).with_item_at(priority, unicode.trim(typed))
  }

  @priorities[priority] = checked_name(typed, @priorities, replaces: priority)
}

// The other priorities' answers and scores are kept, and follow them to their new positions.
pub fn Decision.remove_priority(edit self, priority: Size) {
  require priority < @priorities.size
  claim never panics
  claim terminates
  claim @priorities == (old @priorities).without(priority)
  claim every at, name in old @priorities {
    at == priority or @priorities[closed_up(at, priority)] == name
  }

  claim @members.size == old @members.size
  claim every seat, was in old @members { @members[seat].name == was.name }

  // Every other answer is kept, and is still about the same two priorities.
  claim every seat, was in old @members {
    every given in was.answers {
      given.mentions(priority) or any kept in @members[seat].answers {
        says_the_same(given, old @priorities, kept, @priorities)
      }
    }
  }

  // Nobody is left with an answer that they didn't give.
  claim every seat, was in old @members {
    every kept in @members[seat].answers {
      any given in was.answers { says_the_same(given, old @priorities, kept, @priorities) }
    }
  }

  // Each option loses its score at the same position as the list loses the priority, and no other.
  claim @options.size == old @options.size
  claim every at, was in old @options {
    @options[at].name == was.name and @options[at].scores == was.scores.without(priority)
  }

  _ = @priorities.remove(priority)
  for edit option in @options { _ = option.scores.remove(priority) }
  @members = @members.map(member => Member { ..member, answers: without(member.answers, priority) })
}

fn without(answers: [Answer], gone: Size) -> List<Answer> {
  answers.filter(answer => not answer.mentions(gone)).map(answer => Answer {
    ..answer,
    heavier: closed_up(answer.heavier, gone),
    lighter: closed_up(answer.lighter, gone),
  })
}

fn closed_up(priority: Size, gone: Size) -> Size {
  if priority > gone { priority - 1 } else { priority }
}

pub fn Decision.add_member(edit self, typed: Str) {
  claim never panics
  claim terminates
  claim succeeds == is_free(typed, old @member_names(), none)
  claim @priorities == old @priorities and @options == old @options
  claim if fails {
    self == old self
  } else {
    @members == old @members + [Member { name: unicode.trim(typed) }]
  }

  @members.push(Member { name: checked_name(typed, @member_names()) })
}

pub fn Decision.rename_member(edit self, member: Size, typed: Str) {
  require member < @members.size
  spec renamed = Member { ..(old @members)[member], name: unicode.trim(typed) }
  claim never panics
  claim terminates
  claim succeeds == is_free(typed, old @member_names(), member)
  claim @priorities == old @priorities and @options == old @options
  claim if fails {
    self == old self
  } else {
    @members == (old @members).with_item_at(member, renamed)
  }

  @members[member].name = checked_name(typed, @member_names(), replaces: member)
}

pub fn Decision.remove_member(edit self, member: Size) {
  require member < @members.size
  claim never panics
  claim terminates
  claim @priorities == old @priorities and @members == (old @members).without(member)
  claim @options == old @options

  _ = @members.remove(member)
}

pub fn Decision.add_option(edit self, typed: Str) {
  claim never panics
  claim terminates
  claim succeeds == (old @options.size < max_options and is_free(typed, old @option_names(), none))
  claim @priorities == old @priorities and @members == old @members
  claim if fails {
    self == old self
  } else {
    @options.size == old @options.size + 1
      and @options[..old @options.size] == old @options
      and @options[old @options.size].name == unicode.trim(typed)
      and (every score in @options[old @options.size].scores { score is none })
  }

  if @options.size == max_options { fail Refusal.too_many }
  name = checked_name(typed, @option_names())
  @options.push(Option { name, scores: List.filled(@priorities.size, none) })
}

pub fn Decision.rename_option(edit self, option: Size, typed: Str) {
  require option < @options.size
  spec renamed = Option { ..(old @options)[option], name: unicode.trim(typed) }
  claim never panics
  claim terminates
  claim succeeds == is_free(typed, old @option_names(), option)
  claim @priorities == old @priorities and @members == old @members
  claim if fails {
    self == old self
  } else {
    @options == (old @options).with_item_at(option, renamed)
  }

  @options[option].name = checked_name(typed, @option_names(), replaces: option)
}

pub fn Decision.remove_option(edit self, option: Size) {
  require option < @options.size
  claim never panics
  claim terminates
  claim @priorities == old @priorities and @members == old @members
  claim @options == (old @options).without(option)

  _ = @options.remove(option)
}

pub fn Decision.set_score(edit self, option: Size, priority: Size, score: Score?) {
  require option < @options.size and priority < @priorities.size
  claim never panics
  claim terminates
  claim @priorities == old @priorities and @members == old @members
  claim @options.size == old @options.size
  claim every at, was in old @options {
    @options[at].name == was.name
      and if at == option {
        @options[at].scores == was.scores.with_item_at(priority, score)
      } else {
        @options[at].scores == was.scores
      }
  }

  @options[option].scores[priority] = score
}

// Takes the place of any answer that the member gave about the same pair.
pub fn Decision.record(edit self, member: Size, answer: Answer) {
  require member < @members.size and max(answer.heavier, answer.lighter) < @priorities.size
  claim never panics
  claim terminates
  claim @members[member].answers.has(answer)
  claim if not (old @members[member].answers).any(given => given.is_about(answer.pair())) {
    @members[member].answers == old @members[member].answers + [answer]
  }

  // Answering never loses an answer about another pair, or touches anyone else's.
  claim every given in old @members[member].answers {
    given.is_about(answer.pair()) or @members[member].answers.has(given)
  }

  claim differs_only_in(member, old self, self)
  claim every kept in @members[member].answers {
    kept == answer or (old @members[member].answers).has(kept)
  }

  @forget(member, answer.pair())
  @members[member].answers.push(answer)
}

// Records an answer that the member has just given, and opens any circle that it makes to question.
pub fn Decision.give(edit self, member: Size, answer: Answer) {
  require member < @members.size and max(answer.heavier, answer.lighter) < @priorities.size
  spec count = old @priorities.size
  spec held = old @members[member].answers
  spec seen = circles.find(count, held)
  claim never panics
  claim terminates
  claim differs_only_in(member, old self, self)
  claim are_open_to_question(count, @members[member].answers, seen)
  claim is_kept(answer, count, @members[member].answers, seen)
  claim every given in held {
    given.is_about(answer.pair()) or is_kept(given, count, @members[member].answers, seen)
  }

  claim every kept in @members[member].answers {
    comes_from(kept, [answer]) or comes_from(kept, held)
  }

  before = circles.find(@priorities.size, @members[member].answers)
  @record(member, answer)
  @reopen(member, before)
}

fn Decision.reopen(edit self, member: Size, seen: [Circle]) {
  proved require member < @members.size
  claim differs_only_in(member, old self, self)
  claim @members[member].answers == reopened(@priorities.size, old @members[member].answers, seen)

  @members[member].answers = reopened(@priorities.size, @members[member].answers, seen)
}

pub fn Decision.forget(edit self, member: Size, pair: Pair) {
  require member < @members.size
  claim never panics
  claim terminates
  claim differs_only_in(member, old self, self)

  // The answer about this pair goes, whichever way round it is, and every other one stays.
  claim every given in old @members[member].answers {
    @members[member].answers.has(given) == not given.is_about(pair)
  }

  claim every kept in @members[member].answers { (old @members[member].answers).has(kept) }

  @members[member].answers.retain(answer => not answer.is_about(pair))
}

// The same decision, without the other members, or the options that could sway this one.
pub fn Decision.only(self, name: Str) -> Decision {
  claim never panics
  claim terminates
  claim result.title == @title and result.priorities == @priorities and result.options.is_empty()
  claim every member in result.members { member.name == name and @members.has(member) }
  claim every member in @members { member.name != name or result.members.has(member) }

  Decision { ..self, members: @members.filter(member => member.name == name), options: [] }
}

pub fn Decision.answers_of(self, name: Str) -> List<Answer> {
  claim every member in @members {
    not is_same_name(member.name, name) or result == member.answers
  }

  seat = find_name(@member_names(), name) else return []
  @members[seat].answers
}

// If nobody has that name, this adds a member who does.
pub fn Decision.set_answers_of(edit self, name: Str, answers: List<Answer>) {
  proved require are_within(@priorities.size, answers) and has_no_repeats(answers)
  claim never panics
  claim terminates
  claim @title == old @title and @priorities == old @priorities and @options == old @options
  claim if find_name(old @member_names(), name) is some(seat) {
    differs_only_in(seat, old self, self) and @members[seat].answers == answers
  } else {
    @members == old @members + [Member { name, answers }]
  }

  match find_name(@member_names(), name) {
    some(seat) => @members[seat].answers = answers
    none => @members.push(Member { name, answers })
  }
}

// Looking up a name never lands on another member, priority or option.
pub proof fn names_find_their_owners(decided: Decision, at: Size) {
  claim if at < decided.members.size {
    find_name(decided.member_names(), decided.members[at].name) == at
  }

  claim if at < decided.priorities.size {
    find_name(decided.priorities, decided.priorities[at]) == at
  }

  claim if at < decided.options.size {
    find_name(decided.option_names(), decided.options[at].name) == at
  }
}
