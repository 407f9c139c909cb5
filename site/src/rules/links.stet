// Carries a decision in a link.
import codec
import json { Json }
import ./answers { Answer, Times }
import ./decision { Decision }
import ./scores { Score }

pub const prefix = "decision="

// Answers and options are tuples here, to keep the link short.
data Packed {
  title: Text,
  priorities: List<Text>,
  members: List<(Text, List<(Size, Size, Times, Bool)>)>,
  options: List<(Text, List<Score?>)> = [],
}

Packed is Json

pub fn write(shared: Decision) -> Text {
  claim never panics
  claim terminates

  members = shared.members.map(member => {
    (member.name, member.answers.map(it => (it.heavier, it.lighter, it.times, it.is_confirmed)))
  })

  codec.base64_url(json.encode(Packed {
    title: shared.title,
    priorities: shared.priorities,
    members,
    options: shared.options.map(option => (option.name, option.scores)),
  }))
}

// Anyone can write a link, so all that's in it gets the same checks as what's typed.
pub fn read(code: Str) -> Decision? {
  claim never panics
  claim terminates

  bytes = try codec.from_base64(code)
  packed = try json.try_decode<Packed>(try bytes.utf8())
  var made = Decision()
  made.title = packed.title
  for name in packed.priorities {
    made.add_priority(name) catch _ { return none }
  }

  for seat, (name, given) in packed.members {
    made.add_member(name) catch _ { return none }
    for (heavier, lighter, times, is_confirmed) in given {
      if heavier == lighter or max(heavier, lighter) >= made.priorities.size { return none }
      made.record(seat, Answer { heavier, lighter, times, is_confirmed })
    }
  }

  for option, (name, row) in packed.options {
    if row.size != made.priorities.size { return none }
    made.add_option(name) catch _ { return none }
    for priority, score in row { made.set_score(option, priority, score) }
  }

  made
}
