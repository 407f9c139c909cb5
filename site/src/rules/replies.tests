import ./answers { Times }
import ./links
import ./samples { committee, over }

test "answers follow their priorities' names, and not their positions" {
  var theirs = Decision()
  for name in ["quality", "Cost"] { theirs.add_priority(name) }
  theirs.add_member("a")
  theirs.record(0, over(0, 1, 5))
  var mine = committee([[over(0, 1, 2)], [over(1, 2, 3)]])
  add(edit mine, theirs, Matches(), Ticks())
  expect mine == committee([[over(0, 1, 2), over(2, 0, 5)], [over(1, 2, 3)]])
  expect offers.find(theirs, mine, Matches()).map(offer => (offer.member.answers, offer.left_out))
    == [([over(0, 1, 5)], 1), ([], 1)]
}

test "an old invitation doesn't offer to wipe out the answers given since" {
  expect offers.find(committee([[over(0, 1, 2)]]), committee([[]]), Matches()).is_empty()
}

test "an offer counts just the answers here whose tilt it would change" {
  kept = Answer { ..over(0, 2, 4), is_confirmed: true }
  mine = committee([[over(0, 1, 1), kept, over(1, 2, 3)]])
  theirs = committee([[over(1, 0, 1), over(0, 2, 4), over(2, 1, 3)]])
  expect offers.find(mine, theirs, Matches()).map(offer => offer.changes.size) == [1]
}

test "a repeated answer is only offered for its second look, or if it's level and turned round" {
  level = over(0, 1, 1)
  kept = Answer { ..level, is_confirmed: true }
  for (here, sent, is_offered) in [
    (level, level, false),
    (kept, level, false),
    (level, kept, true),
    (level, over(1, 0, 1), true),
  ] {
    found = offers.find(committee([[here]]), committee([[sent]]), Matches())
    expect found.size == Int(is_offered) and found.all(offer => offer.changes.is_empty())
  }
}

test "a circle that's only made by adding a link's answers has had no second look" {
  round = [over(0, 1, 2), over(1, 2, 3), over(2, 0, 4)]
  kept = round.map(answer => Answer { ..answer, is_confirmed: true })
  for (here, there, expected) in [
    (kept[..2], kept[2..], round[..]),
    (kept[..2], kept[..], kept[..]),
    (kept[..], kept[2..], kept[..]),
  ] {
    var mine = committee([here])
    bring_in(edit mine, Member { name: "A", answers: there })
    expect mine == committee([expected])
  }
}

test "a second look outlasts a link that lacks it, unless the link brings a new circle" {
  kept = Answer { ..over(0, 1, 1), is_confirmed: true }
  for (third, expected) in [(over(0, 2, 3), kept), (over(2, 0, 3), kept.unconfirmed())] {
    var mine = committee([[kept]])
    add(edit mine, committee([[over(1, 0, 1), over(1, 2, 3), third]]), Matches(), Ticks())
    expect mine == committee([[expected, over(1, 2, 3), third]])
  }
}

// With so few names, random steps often use the same one.
type Name = a | b | c | d

type Step =
  | add_priority(Name)
  | rename_priority(Name, Name)
  | remove_priority(Name)
  | add_member(Name)
  | remove_member(Name)
  | answer(Fact)
  | forget(Fact)
  | take_link(wishes: [Name?; 4], boxes: [Bool?; 4])

// The model knows everything by name, so it has no positions to get wrong.
data Fact { member: Name, heavier: Name, lighter: Name, times: Times, is_confirmed: Bool }
data Device { real: Decision = Decision(), facts: List<Fact> = [] }

fn Fact.mentions(self, priority: Name) -> Bool { @heavier == priority or @lighter == priority }

fn Fact.clashes(self, other: Fact) -> Bool {
  @member == other.member and @mentions(other.heavier) and @mentions(other.lighter)
}

fn Device.position(self, priority: Name) -> Size? { @real.priorities.find(priority.name) }
fn Device.seat(self, member: Name) -> Size? { @real.member_names().find(member.name) }

fn Device.locate(self, fact: Fact) -> (Size, Answer)? {
  (heavier, lighter) = (try @position(fact.heavier), try @position(fact.lighter))
  if heavier == lighter { return none }
  answer = Answer { heavier, lighter, times: fact.times, is_confirmed: fact.is_confirmed }
  (try @seat(fact.member), answer)
}

fn Device.apply(edit self, step: Step, other: Device) {
  match step {
    :add_priority(name) => if @position(name) is none { @real.add_priority(name.name) }
    :add_member(name) => if @seat(name) is none { @real.add_member(name.name) }
    :rename_priority(from, to) => if @position(from) is some(position) and @position(to) is none {
      @real.rename_priority(position, to.name)
      for edit fact in @facts {
        if fact.heavier == from { fact.heavier = to }
        if fact.lighter == from { fact.lighter = to }
      }
    }
    :remove_priority(name) => if @position(name) is some(position) {
      @real.remove_priority(position)
      @facts.retain(fact => not fact.mentions(name))
    }
    :remove_member(name) => if @seat(name) is some(seat) {
      @real.remove_member(seat)
      @facts.retain(fact => fact.member != name)
    }
    :answer(fact) => if @locate(fact) is some((seat, answer)) {
      @real.record(seat, answer)
      @facts = @facts.filter(held => not held.clashes(fact)) + [fact]
    }
    :forget(fact) => if @locate(fact) is some((seat, answer)) {
      @real.forget(seat, answer.pair())
      @facts.retain(held => not held.clashes(fact))
    }
    :take_link(wishes, boxes) => @take_link(other, wishes, boxes)
  }
}

// `wishes` has what the chair would match each name to. She can only choose what's on offer.
fn Device.matches_for(self, sender: Device, wishes: [Name?]) -> Matches {
  var matches = Matches()
  for name in Name.all.filter(it => sender.position(it) is not none and @position(it) is none) {
    wish = wishes[Int(name)] else continue
    is_free = sender.position(wish) is none and not matches.values().has(wish.name)
    if @position(wish) is not none and is_free { matches[name.name] = wish.name }
  }

  matches
}

fn Device.name_for(self, sent: Name, matches: Matches) -> Name? {
  if @position(sent) is not none { sent } else { Name.from_name(try matches.get(sent.name)) }
}

// `boxes` says whether the chair ticks or clears each member's box, if she touches it.
fn Device.take_link(edit self, sender: Device, wishes: [Name?], boxes: [Bool?]) {
  expect links.read(links.write(sender.real)) == sender.real
  matches = @matches_for(sender, wishes)
  found = offers.find(@real, sender.real, matches)
  arriving = sender.facts.filter_map(fact => {
    heavier = try @name_for(fact.heavier, matches)
    some(Fact { ..fact, heavier, lighter: try @name_for(fact.lighter, matches) })
  })

  expect found.sum(offer => offer.left_out) == sender.facts.size - arriving.size
  var ticks = Ticks()
  for offer in found {
    member = Name.from_name(offer.member.name) else panic("every member has one of these names")
    is_ticked = boxes[Int(member)] else continue
    ticks[member.name] = if is_ticked { offer.tick() } else { :cleared }
  }

  listed = Name.all.filter(name => @seat(name) is not none)
  add(edit @real, sender.real, matches, ticks)
  for name in Name.all {
    is_let_in = sender.seat(name) is not none and boxes[Int(name)] == true
    if @seat(name) is not none { expect listed.has(name) or is_let_in }
  }

  changing =
    arriving.filter(sent => @facts.any(held => held.clashes(sent) and not held.agrees(sent)))
  expect found.sum(offer => offer.changes.size) == changing.size
  @merge(arriving.filter(sent => {
    boxes[Int(sent.member)]
      else (listed.has(sent.member) and changing.all(other => other.member != sent.member))
  }))
}

fn Fact.agrees(self, other: Fact) -> Bool {
  @member == other.member and @times == other.times and @allows((other.heavier, other.lighter))
}

fn Device.merge(edit self, ticked: [Fact]) {
  arriving = ticked.filter(sent => {
    not @facts.any(held => held.agrees(sent) and held.is_confirmed and not sent.is_confirmed)
  })

  both = @facts.filter(held => not arriving.any(sent => sent.clashes(held))) + arriving
  @facts = both.map(fact => {
    seen = fact.circles_among(@facts) + fact.circles_among(arriving)
    is_settled = fact.circles_among(both).all(circle => seen.has(circle))
    Fact { ..fact, is_confirmed: fact.is_confirmed and is_settled }
  })
}

// The member's circles through this pair, whichever way round they go.
fn Fact.circles_among(self, facts: [Fact]) -> List<(Name, Name, Name)> {
  own = facts.filter(fact => fact.member == @member)
  rounds = Name.all.flat_map(third => [(@heavier, @lighter, third), (@lighter, @heavier, third)])
  rounds.filter(((first, second, third)) => {
    steps = [(first, second), (second, third), (third, first)].filter_map(
      step => own.first_where(fact => fact.allows(step))
    )
    steps.size == 3 and steps.any(fact => fact.times > 1)
  })
}

fn Fact.allows(self, step: (Name, Name)) -> Bool {
  step == (@heavier, @lighter) or (@times == 1 and step == (@lighter, @heavier))
}

fn device_with(order: [Name], facts: [Fact]) -> Device {
  var made = Device {}
  for name in order {
    for step in [Step.add_priority(name), :add_member(name)] { made.apply(step, Device {}) }
  }

  for fact in facts { made.apply(:answer(fact), Device {}) }
  made
}

test "two devices that edit and swap links agree with plain lists of facts" (
  here: [Fact; 8],
  there: [Fact; 8],
  missing: [Name?; 2],
  steps: List<(Bool, Step)>,
) {
  var devices = [device_with([:a, :b, :c, :d], here), device_with([:c, :a, :d, :b], there)]

  // There's only something to match if each list lacks a name that the other has.
  for at, gone in missing {
    if gone is some(name) { devices[at].apply(:remove_priority(name), Device {}) }
  }

  for (is_there, step) in steps {
    other = copy devices[Int(not is_there)]
    edit device = devices[Int(is_there)]
    device.apply(step, other)
    expect device.real.members.sum(member => member.answers.size) == device.facts.size
    for fact in device.facts {
      expect device.locate(fact) is some((seat, answer))
        and device.real.members[seat].answers.has(answer)
    }
  }
}
