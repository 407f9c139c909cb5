// Carries a decision in a link, and brings members' answers back from one.
import codec
import json { Json }
import ./answers { Answer, Times, are_within }
import ./decision { Decision, Member, find_name, has_no_repeats, is_same_name, says_the_same }

pub const prefix = "decision="

// Answers are tuples here, to keep the link short.
data Packed {
  title: Text,
  priorities: List<Text>,
  members: List<(Text, List<(Size, Size, Times, Bool)>)>,
}

Packed is Json

pub fn write(shared: Decision) -> Text {
  claim never panics
  claim terminates

  members = shared.members.map(member => {
    (member.name, member.answers.map(it => (it.heavier, it.lighter, it.times, it.is_confirmed)))
  })

  codec.base64_url(json.encode(Packed {
    title: shared.title,
    priorities: shared.priorities,
    members,
  }))
}

// Anyone can write a link, so its names and answers get the same checks as those that are typed.
pub fn read(code: Str) -> Decision? {
  claim never panics
  claim terminates

  bytes = try codec.from_base64(code)
  packed = try json.try_decode<Packed>(try bytes.utf8())
  var made = Decision()
  made.title = packed.title
  for name in packed.priorities {
    made.add_priority(name) catch _ { return none }
  }

  for seat, (name, sheet) in packed.members {
    made.add_member(name) catch _ { return none }
    for (heavier, lighter, times, is_confirmed) in sheet {
      if heavier == lighter or max(heavier, lighter) >= made.priorities.size { return none }
      made.record(seat, Answer { heavier, lighter, times, is_confirmed })
    }
  }

  made
}

// A member from a link, and how many of their answers here that would change.
pub data Offer { member: Member, changes: Int }

// What's new in a link. It's none if the link has a priority that this decision lacks.
pub fn offers(mine: Decision, theirs: Decision) -> List<Offer>? {
  claim never panics
  claim terminates
  claim (result is not none)
    == every name in theirs.priorities { find_name(mine.priorities, name) is not none }

  // Each offer is all that one of their members said, about the same priorities, and can be
  // adopted.
  claim if result is some(found) {
    every offer in found {
      any member in theirs.members { is_carried_over(member, theirs, offer.member, mine) }
    }
  }

  claim if result is some(found) {
    every offer in found {
      are_within(mine.priorities.size, offer.member.answers)
        and has_no_repeats(offer.member.answers)
    }
  }

  // However the two lists differ, a member is only passed over if all their answers are here.
  claim every member in theirs.members {
    is_known(member, theirs, mine)
      or (result is some(found) and any offer in found { offer.member.name == member.name })
  }

  places = try places_in(mine, theirs)
  var found = List<Offer>()
  for member in theirs.members {
    if offer_from(member, theirs, places, mine) is some(offer) { found.push(offer) }
  }

  found
}

// Where each of their priorities is in my list.
fn places_in(mine: Decision, theirs: Decision) -> List<Size>? {
  claim (result is not none)
    == every name in theirs.priorities { find_name(mine.priorities, name) is not none }
  claim if result is some(places) { are_places(places, theirs.priorities, mine.priorities) }

  var places = List<Size>()
  for at, name in theirs.priorities {
    invariant are_places(places, theirs.priorities[..at], mine.priorities)

    places.push(try find_name(mine.priorities, name))
  }

  places
}

fn offer_from(member: Member, theirs: Decision, places: [Size], mine: Decision) -> Offer? {
  proved require theirs.members.has(member)
    and are_places(places, theirs.priorities, mine.priorities)
  claim if result is none { is_known(member, theirs, mine) }
  claim if result is some(offer) {
    is_carried_over(member, theirs, offer.member, mine)
      and are_within(mine.priorities.size, offer.member.answers)
      and has_no_repeats(offer.member.answers)
  }

  sheet = member.answers.map(it => Answer {
    ..it,
    heavier: places[it.heavier],
    lighter: places[it.lighter],
  })

  held = find_name(mine.member_names(), member.name).map(seat => mine.members[seat].answers)

  // An invitation, or an earlier part of the same answers, has nothing to add.
  if held is some(known) and sheet.all(answer => known.has(answer)) { return none }
  changes = (held else []).count(given => sheet.any(sent => contradicts(sent, given)))
  Offer { member: Member { name: member.name, answers: sheet }, changes }
}

fn contradicts(a: Answer, b: Answer) -> Bool {
  pair = a.pair()
  b.is_about(pair) and a.tilt(pair) != b.tilt(pair)
}

spec fn are_places(places: [Size], names: [Text], among: [Text]) -> Bool {
  places.size == names.size
    and (every at, place in places { place < among.size and is_same_name(among[place], names[at]) })
    and (every later in 0..places.size {
      every earlier in 0..later { places[earlier] != places[later] }
    })
}

spec fn is_carried_over(sent: Member, theirs: Decision, arrived: Member, mine: Decision) -> Bool {
  arrived.name == sent.name
    and arrived.answers.size == sent.answers.size
    and (every at, given in sent.answers {
      says_the_same(given, theirs.priorities, arrived.answers[at], mine.priorities)
    })
}

spec fn is_known(sent: Member, theirs: Decision, mine: Decision) -> Bool {
  any held in mine.members {
    is_same_name(held.name, sent.name) and every given in sent.answers {
      any known in held.answers {
        says_the_same(given, theirs.priorities, known, mine.priorities)
      }
    }
  }
}
