// Carries a decision in a link.
import codec
import json { Json }
import ./answers { Answer, Times }
import ./decision { Decision }

pub const prefix = "decision="

// Answers are tuples here, to keep the link short.
data Packed {
  title: Text,
  priorities: List<Text>,
  members: List<(Text, List<(Size, Size, Times, Bool)>)>,
}

Packed is Json

pub fn write(shared: Decision) -> Text {
  claim never panics
  claim terminates

  members = shared.members.map(member => {
    (member.name, member.answers.map(it => (it.heavier, it.lighter, it.times, it.is_confirmed)))
  })

  codec.base64_url(json.encode(Packed {
    title: shared.title,
    priorities: shared.priorities,
    members,
  }))
}

// Anyone can write a link, so its names and answers get the same checks as those that are typed.
pub fn read(code: Str) -> Decision? {
  claim never panics
  claim terminates

  bytes = try codec.from_base64(code)
  packed = try json.try_decode<Packed>(try bytes.utf8())
  var made = Decision()
  made.title = packed.title
  for name in packed.priorities {
    made.add_priority(name) catch _ { return none }
  }

  for seat, (name, sheet) in packed.members {
    made.add_member(name) catch _ { return none }
    for (heavier, lighter, times, is_confirmed) in sheet {
      if heavier == lighter or max(heavier, lighter) >= made.priorities.size { return none }
      made.record(seat, Answer { heavier, lighter, times, is_confirmed })
    }
  }

  made
}
