// Matches a link's priorities to the ones here, and moves its answers onto them.
import ./answers { Answer, are_within }
import ./decision { Decision, Member, has_no_repeats }
import ./naming { find_name }

// The chair's choices: for a name in the link, the name here that it stands for. They go by name,
// since another tab may change the list while she's choosing.
pub type Matches = Map<Text, Text>

// Where each of their priorities is in my list. It's none for one that's left out.
pub fn positions_in(mine: Decision, theirs: Decision, matches: Matches) -> List<Size?> {
  claim never panics
  claim terminates
  claim are_positions(result, theirs, mine)
  claim every at, name in theirs.priorities { is_no_guess(result[at], name, matches, result, mine) }

  var positions = theirs.priorities.map(name => find_name(mine.priorities, name))
  for at, name in theirs.priorities {
    invariant every done in 0..at {
      is_no_guess(positions[done], theirs.priorities[done], matches, positions, mine)
    }

    invariant every next in at..positions.size {
      positions[next] == find_name(mine.priorities, theirs.priorities[next])
    }

    chosen = chosen_for(name, matches, mine)
    if positions[at] is none and not positions.has(chosen) { positions[at] = chosen }
  }

  positions
}

// A priority goes to its namesake, or else where the chair chose, unless that position is taken.
spec fn is_no_guess(
  position: Size?,
  name: Str,
  matches: Matches,
  taken: [Size?],
  mine: Decision,
) -> Bool {
  if find_name(mine.priorities, name) is some(namesake) { return position == namesake }
  chosen = matches.get(name) else return position is none
  wanted = find_name(mine.priorities, chosen)
  position == wanted or (position is none and taken.has(wanted))
}

fn chosen_for(name: Str, matches: Matches, mine: Decision) -> Size? {
  find_name(mine.priorities, try matches.get(name))
}

// No two of their priorities share a position.
pub spec fn are_positions(positions: [Size?], theirs: Decision, mine: Decision) -> Bool {
  positions.size == theirs.priorities.size
    and (every later in 0..positions.size {
      if positions[later] is some(position) {
        position < mine.priorities.size
          and (every earlier in 0..later { positions[earlier] != position })
      }
    })
}

pub fn has_a_pair(positions: [Size?]) -> Bool {
  positions.count(position => position is not none) >= 2
}

pub fn carried_over(
  member: Member,
  theirs: Decision,
  positions: [Size?],
  mine: Decision,
) -> List<Answer> {
  proved require theirs.members.has(member) and are_positions(positions, theirs, mine)
  claim is_carried_over(member.answers, positions, result)
  claim are_within(mine.priorities.size, result) and has_no_repeats(result)

  var incoming = List<Answer>()
  for at, sent in member.answers {
    invariant has_no_repeats(incoming)
    invariant is_carried_over(member.answers[..at], positions, incoming)

    heavier = positions[sent.heavier] else continue
    lighter = positions[sent.lighter] else continue
    incoming.push(Answer { ..sent, heavier, lighter })
  }

  incoming
}

// Each answer either comes in, once, or is left out, and nothing else comes in.
pub spec fn is_carried_over(sent: [Answer], positions: [Size?], incoming: [Answer]) -> Bool {
  incoming.size + sent.count(given => is_left_out(given, positions)) == sent.size
    and (every given in sent {
      is_left_out(given, positions)
        or any arrived in incoming { lands_as(given, positions, arrived) }
    })
    and (every arrived in incoming {
      any given in sent { lands_as(given, positions, arrived) }
    })
}

// It's the same answer, about the two priorities that its own are matched to.
pub spec fn lands_as(sent: Answer, positions: [Size?], arrived: Answer) -> Bool {
  positions.get(sent.heavier) == some(some(arrived.heavier))
    and positions.get(sent.lighter) == some(some(arrived.lighter))
    and arrived.times == sent.times
    and arrived.is_confirmed == sent.is_confirmed
}

spec fn is_left_out(sent: Answer, positions: [Size?]) -> Bool {
  positions.get(sent.heavier) is some(none) or positions.get(sent.lighter) is some(none)
}
