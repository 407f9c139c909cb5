// Carries a decision in a link, and brings members' answers back from one.
import codec
import json { Json }
import ./answers { Answer, Times, are_within }
import ./decision { Decision, Member, find_name, has_no_repeats, is_same_name }

pub const prefix = "decision="

// Answers are tuples here, to keep the link short.
data Packed {
  title: Text,
  priorities: List<Text>,
  members: List<(Text, List<(Size, Size, Times, Bool)>)>,
}

Packed is Json

pub fn write(shared: Decision) -> Text {
  claim never panics
  claim terminates

  members = shared.members.map(member => {
    (member.name, member.answers.map(it => (it.heavier, it.lighter, it.times, it.is_confirmed)))
  })

  codec.base64_url(json.encode(Packed {
    title: shared.title,
    priorities: shared.priorities,
    members,
  }))
}

// Anyone can write a link, so its names and answers get the same checks as those that are typed.
pub fn read(code: Str) -> Decision? {
  claim never panics
  claim terminates

  bytes = try codec.from_base64(code)
  packed = try json.try_decode<Packed>(try bytes.utf8())
  var made = Decision()
  made.title = packed.title
  for name in packed.priorities {
    made.add_priority(name) catch _ { return none }
  }

  for seat, (name, sheet) in packed.members {
    made.add_member(name) catch _ { return none }
    for (heavier, lighter, times, is_confirmed) in sheet {
      if heavier == lighter or max(heavier, lighter) >= made.priorities.size { return none }
      made.record(seat, Answer { heavier, lighter, times, is_confirmed })
    }
  }

  made
}

// Where each of their priorities is in my list. It's none for one that's left out.
pub fn places_in(mine: Decision, theirs: Decision) -> List<Size?> {
  claim never panics
  claim terminates
  claim are_places(result, theirs, mine)
  claim every at, name in theirs.priorities { result[at] == find_name(mine.priorities, name) }

  theirs.priorities.map(name => find_name(mine.priorities, name))
}

// No two of their priorities share a place.
spec fn are_places(places: [Size?], theirs: Decision, mine: Decision) -> Bool {
  places.size == theirs.priorities.size
    and (every later in 0..places.size {
      if places[later] is some(place) {
        place < mine.priorities.size and (every earlier in 0..later { places[earlier] != place })
      }
    })
}

pub fn has_a_pair(places: [Size?]) -> Bool { places.count(place => place is not none) >= 2 }

// A member from a link, with the answers that would come in. It counts those that are left out,
// and the answers here that would change.
pub data Offer { member: Member, left_out: Size, changes: Int }

// What's new in a link.
pub fn offers(mine: Decision, theirs: Decision) -> List<Offer> {
  spec matched = places_in(mine, theirs)
  claim never panics
  claim terminates

  // Each offer accounts for all that one of their members said, and can be adopted.
  claim every offer in result {
    any member in theirs.members { accounts_for(member, matched, offer) }
  }

  claim every offer in result {
    are_within(mine.priorities.size, offer.member.answers) and has_no_repeats(offer.member.answers)
  }

  // However the two lists differ, a member is only passed over if all their answers are here.
  claim every member in theirs.members {
    is_known(member, matched, mine) or any offer in result { offer.member.name == member.name }
  }

  places = places_in(mine, theirs)
  var found = List<Offer>()
  for member in theirs.members {
    if offer_from(member, theirs, places, mine) is some(offer) { found.push(offer) }
  }

  found
}

fn offer_from(member: Member, theirs: Decision, places: [Size?], mine: Decision) -> Offer? {
  proved require theirs.members.has(member) and are_places(places, theirs, mine)
  claim if result is none { is_known(member, places, mine) }
  claim if result is some(offer) {
    accounts_for(member, places, offer)
      and are_within(mine.priorities.size, offer.member.answers)
      and has_no_repeats(offer.member.answers)
  }

  sheet = member.answers.filter_map(it => some(Answer {
    ..it,
    heavier: try places[it.heavier],
    lighter: try places[it.lighter],
  }))

  left_out = member.answers.size - sheet.size
  held = find_name(mine.member_names(), member.name).map(seat => mine.members[seat].answers)

  // An invitation, or an earlier part of the same answers, has nothing to add.
  if left_out == 0 and held is some(known) and sheet.all(answer => known.has(answer)) {
    return none
  }

  changes = (held else []).count(given => sheet.any(sent => contradicts(sent, given)))
  Offer { member: Member { name: member.name, answers: sheet }, left_out, changes }
}

fn contradicts(a: Answer, b: Answer) -> Bool {
  pair = a.pair()
  b.is_about(pair) and a.tilt(pair) != b.tilt(pair)
}

// It's the same answer, about the two priorities that its own are matched to.
spec fn lands_as(sent: Answer, places: [Size?], arrived: Answer) -> Bool {
  places.get(sent.heavier) == some(some(arrived.heavier))
    and places.get(sent.lighter) == some(some(arrived.lighter))
    and arrived.times == sent.times
    and arrived.is_confirmed == sent.is_confirmed
}

spec fn is_left_out(sent: Answer, places: [Size?]) -> Bool {
  places.get(sent.heavier) is some(none) or places.get(sent.lighter) is some(none)
}

// Each answer either comes in or is counted as left out, and nothing else comes in.
spec fn accounts_for(sent: Member, places: [Size?], offer: Offer) -> Bool {
  offer.member.name == sent.name
    and offer.member.answers.size + offer.left_out == sent.answers.size
    and (every given in sent.answers {
      is_left_out(given, places)
        or any arrived in offer.member.answers { lands_as(given, places, arrived) }
    })
    and (every arrived in offer.member.answers {
      any given in sent.answers { lands_as(given, places, arrived) }
    })
}

spec fn is_known(sent: Member, places: [Size?], mine: Decision) -> Bool {
  any held in mine.members {
    is_same_name(held.name, sent.name) and every given in sent.answers {
      any known in held.answers { lands_as(given, places, known) }
    }
  }
}
