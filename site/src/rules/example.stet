// A finished decision to look around in. Its members disagree, and one has gone round in a circle.
import ./answers { Tilt }
import ./decision { Decision }
import ./questions
import ./scores { Score }

pub fn office() -> Decision {
  scored() catch _ { panic("the example's names are valid") }
}

// A browser may still hold the example from before it had options.
pub fn is_office(decided: Decision) -> Bool {
  decided == office() or decided == (weighed() catch _ { panic("the example's names are valid") })
}

fn scored() -> Decision {
  var made = weighed()
  offer(edit made, "Old Mill", [80, 40, 90, 70, 30])
  offer(edit made, "Station Square", [40, 95, 60, 60, 90])
  offer(edit made, "Riverside", [60, 60, 65, 90, 50])
  made
}

fn weighed() -> Decision {
  var made = Decision()
  made.title = "Choosing our next office"
  for name in ["Rent", "Commute", "Space", "Daylight", "Cafés"] { made.add_priority(name) }
  add(edit made, "Amara", [-2, 2, -3, -5, -1, -1, -3, -1, -3, -1])
  add(edit made, "Ben", [-3, -2, -6, -8, 0, -1, -2, -1, -2, -1])
  add(edit made, "Chloe", [3, 0, 1, -1, -3, -1, -6, 1, -1, -3])
  add(edit made, "Dev", [-1, 0, 0, -3, 1, 1, -1, 0, -3, -3])
  made
}

// The tilts are in the order of `questions.all_pairs`.
fn add(edit made: Decision, name: Str, tilts: [Tilt]) {
  made.add_member(name)
  for at, pair in questions.all_pairs(made.priorities.size) {
    made.record(made.members.size - 1, pair.answer(tilts[at]))
  }
}

fn offer(edit made: Decision, name: Str, tenths: [Score]) {
  made.add_option(name)
  for priority, score in tenths { made.set_score(made.options.size - 1, priority, score) }
}
