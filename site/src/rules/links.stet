// Carries a decision in a link, and brings members' answers back from one.
import codec
import json { Json }
import ./answers { Answer, Times }
import ./decision { Decision, Member, find_name }

pub const prefix = "decision="

// Answers are tuples here, to keep the link short.
data Packed {
  title: Text,
  priorities: List<Text>,
  members: List<(Text, List<(Size, Size, Times, Bool)>)>,
}

Packed is Json

pub fn write(shared: Decision) -> Text {
  members = shared.members.map(member => {
    (member.name, member.answers.map(it => (it.heavier, it.lighter, it.times, it.is_confirmed)))
  })

  codec.base64_url(json.encode(Packed {
    title: shared.title,
    priorities: shared.priorities,
    members,
  }))
}

// Anyone can write a link, so its decision is built up with the same checks as one that's typed.
pub fn read(code: Str) -> Decision? {
  bytes = try codec.from_base64(code)
  packed = try json.try_decode<Packed>(try bytes.utf8())
  var made = Decision()
  made.title = packed.title
  for name in packed.priorities {
    made.add_priority(name) catch _ { return none }
  }

  for seat, (name, sheet) in packed.members {
    made.add_member(name) catch _ { return none }
    for (heavier, lighter, times, is_confirmed) in sheet {
      if heavier == lighter or max(heavier, lighter) >= made.priorities.size { return none }
      made.record(seat, Answer { heavier, lighter, times, is_confirmed })
    }
  }

  made
}

// A member from a link, and how many of their answers here that would replace.
pub data Offer { member: Member, replaces: Int }

// What's new in a link. It's none if the link has a priority that this decision lacks.
pub fn offers(mine: Decision, theirs: Decision) -> List<Offer>? {
  var places = List<Size>(), found = List<Offer>()
  for name in theirs.priorities { places.push(try find_name(mine.priorities, name)) }
  for member in theirs.members {
    sheet = member.answers.map(it => Answer {
      ..it,
      heavier: places[it.heavier],
      lighter: places[it.lighter],
    })

    held = find_name(mine.member_names(), member.name).map(seat => mine.members[seat].answers)

    // An invitation, or an earlier part of the same answers, has nothing to add.
    if held is some(known) and sheet.all(answer => known.has(answer)) { continue }
    found.push(Offer {
      member: Member { name: member.name, answers: sheet },
      replaces: held?.size else 0,
    })
  }

  found
}
