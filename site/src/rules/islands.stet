// An island is a set of priorities that chains of answers join to each other, and to no others.
import ./answers { Answer, are_within }

// No answer compares a priority on this side with one that's off it.
pub spec fn is_cut_off(side: [Bool], answers: [Answer]) -> Bool {
  every answer in answers { side.get(answer.heavier) == side.get(answer.lighter) }
}

// However the priorities are split in two, some answer compares one side with the other.
pub spec fn is_connected(count: Int, answers: [Answer]) -> Bool {
  every side: List<Bool> {
    if side.size == count and is_cut_off(side, answers) {
      every priority in 0..count { side[priority] == side[0] }
    }
  }
}

// Gives each priority a label, which it shares with just the others on its island.
pub fn labels(count: Size, answers: [Answer]) -> List<Int> {
  require are_within(count, answers)
  claim result.size == count
  claim every answer in answers { result[answer.heavier] == result[answer.lighter] }
  claim joins_only_the_linked(result, answers)

  var found: List<Int> = List.filled_by(count, priority => priority)
  for answer in answers {
    (kept, dropped) = (found[answer.heavier], found[answer.lighter])
    found = found.map(label => if label == dropped { kept } else { label })
  }

  found
}

spec fn joins_only_the_linked(found: [Int], answers: [Answer]) -> Bool {
  every side: List<Bool> {
    if side.size == found.size and is_cut_off(side, answers) {
      every a in 0..found.size {
        every b in 0..found.size {
          if found[a] == found[b] { side[a] == side[b] }
        }
      }
    }
  }
}

pub fn are_joined(count: Size, answers: [Answer]) -> Bool {
  require are_within(count, answers)
  claim result == is_connected(count, answers)
  claim if result and count >= 2 {
    every priority in 0..count { answers.any(answer => answer.mentions(priority)) }
  }

  found = labels(count, answers)

  // If there's a second island, the first is a side that no answer leaves.
  spec first_island = found.map(label => label == found[0])
  prove is_cut_off(first_island, answers)

  // So is a priority that no answer mentions.
  prove every priority in 0..count {
    if not answers.any(answer => answer.mentions(priority)) {
      every other in 0..count { other == priority or found[other] != found[priority] }
    }
  } by {
    prove is_cut_off(List.filled_by(count, other => other == priority), answers)
  }

  found.all(label => label == found[0])
}

// The island that a priority is on.
pub fn around(priority: Size, count: Size, answers: [Answer]) -> List<Int> {
  require priority < count and are_within(count, answers)
  claim result.has(priority) and result.size <= count and is_one_piece(result, count, answers)

  found = labels(count, answers)
  List.filled_by(count, at => at).filter(at => found[at] == found[priority])
}

// These are different priorities, no answer leads away from them, and they can't be split in two.
pub spec fn is_one_piece(island: [Int], count: Int, answers: [Answer]) -> Bool {
  (every priority in island { 0 <= priority < count })
    and island.all_distinct(priority => priority)
    and (every answer in answers { island.has(answer.heavier) == island.has(answer.lighter) })
    and (every side: List<Bool> {
      if side.size == count and is_cut_off(side, answers) {
        every priority in island { side[priority] == side[island[0]] }
      }
    })
}

// The fewest further answers that could connect every priority.
pub fn links_needed(count: Size, answers: [Answer]) -> Int {
  require are_within(count, answers)
  claim never panics
  claim terminates

  max(Set.of(labels(count, answers)).size - 1, 0)
}
