// Matches a link's priorities to the ones here, and moves its answers onto them.
import ./answers { Answer, are_within }
import ./decision { Decision, Member, has_no_repeats }
import ./naming { find_name }

// The chair's choices: for a name in the link, the name here that it stands for. They go by name,
// since another tab may change the list while she's choosing.
pub type Matches = Map<Text, Text>

// Where each of their priorities is in my list. It's none for one that's left out.
pub fn places_in(mine: Decision, theirs: Decision, matches: Matches) -> List<Size?> {
  claim never panics
  claim terminates
  claim are_places(result, theirs, mine)
  claim every at, name in theirs.priorities { is_no_guess(result[at], name, matches, result, mine) }

  var places = theirs.priorities.map(name => find_name(mine.priorities, name))
  for at, name in theirs.priorities {
    invariant every done in 0..at {
      is_no_guess(places[done], theirs.priorities[done], matches, places, mine)
    }

    invariant every next in at..places.size {
      places[next] == find_name(mine.priorities, theirs.priorities[next])
    }

    chosen = chosen_for(name, matches, mine)
    if places[at] is none and not places.has(chosen) { places[at] = chosen }
  }

  places
}

// A priority goes to its namesake, or else where the chair chose, unless that place is taken.
spec fn is_no_guess(
  place: Size?,
  name: Str,
  matches: Matches,
  taken: [Size?],
  mine: Decision,
) -> Bool {
  if find_name(mine.priorities, name) is some(namesake) { return place == namesake }
  chosen = matches.get(name) else return place is none
  wanted = find_name(mine.priorities, chosen)
  place == wanted or (place is none and taken.has(wanted))
}

fn chosen_for(name: Str, matches: Matches, mine: Decision) -> Size? {
  find_name(mine.priorities, try matches.get(name))
}

// No two of their priorities share a place.
pub spec fn are_places(places: [Size?], theirs: Decision, mine: Decision) -> Bool {
  places.size == theirs.priorities.size
    and (every later in 0..places.size {
      if places[later] is some(place) {
        place < mine.priorities.size and (every earlier in 0..later { places[earlier] != place })
      }
    })
}

pub fn has_a_pair(places: [Size?]) -> Bool { places.count(place => place is not none) >= 2 }

pub fn carried_over(
  member: Member,
  theirs: Decision,
  places: [Size?],
  mine: Decision,
) -> List<Answer> {
  proved require theirs.members.has(member) and are_places(places, theirs, mine)
  claim is_carried_over(member.answers, places, result)
  claim are_within(mine.priorities.size, result) and has_no_repeats(result)

  var incoming = List<Answer>()
  for at, sent in member.answers {
    invariant has_no_repeats(incoming)
    invariant is_carried_over(member.answers[..at], places, incoming)

    heavier = places[sent.heavier] else continue
    lighter = places[sent.lighter] else continue
    incoming.push(Answer { ..sent, heavier, lighter })
  }

  incoming
}

// Each answer either comes in, once, or is left out, and nothing else comes in.
pub spec fn is_carried_over(sent: [Answer], places: [Size?], incoming: [Answer]) -> Bool {
  incoming.size + sent.count(given => is_left_out(given, places)) == sent.size
    and (every given in sent {
      is_left_out(given, places) or any arrived in incoming { lands_as(given, places, arrived) }
    })
    and (every arrived in incoming {
      any given in sent { lands_as(given, places, arrived) }
    })
}

// It's the same answer, about the two priorities that its own are matched to.
pub spec fn lands_as(sent: Answer, places: [Size?], arrived: Answer) -> Bool {
  places.get(sent.heavier) == some(some(arrived.heavier))
    and places.get(sent.lighter) == some(some(arrived.lighter))
    and arrived.times == sent.times
    and arrived.is_confirmed == sent.is_confirmed
}

spec fn is_left_out(sent: Answer, places: [Size?]) -> Bool {
  places.get(sent.heavier) is some(none) or places.get(sent.lighter) is some(none)
}
