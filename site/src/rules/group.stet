// The group's weights, in which each member whose answers connect has an equal say.
import ./answers { Answer, Count, are_within }
import ./decision { Decision, Member }
import ./exact { fits, is_consistent }
import ./islands { is_connected }
import ./weights { Weights }

// A member who's counted, and their own weights.
pub data Voice { member: Member, weights: Weights }

pub data Group { voices: List<Voice>, weights: Weights }

pub fn gather(decided: Decision) -> Group? {
  spec count = decided.priorities.size
  claim never panics
  claim terminates

  // The group has weights just when some member's answers connect, and only such members count.
  claim (result is not none)
    == (count >= 2 and any member in decided.members { is_connected(count, member.answers) })
  claim if result is some(group) {
    every voice in group.voices {
      decided.members.has(voice.member) and is_connected(count, voice.member.answers)
    }
  }

  // Nobody whose answers connect is left out.
  claim if result is some(group) {
    every member in decided.members {
      if is_connected(count, member.answers) {
        any voice in group.voices { voice.member == member }
      }
    }
  }

  // If those members agree perfectly, the group gets exactly their ratios.
  claim if result is some(group) and is_consistent(count, pooled(group.voices)) {
    fits(group.weights.parts, count, pooled(group.voices))
  }

  voices = voices_of(decided)
  if voices.is_empty() { return none }
  Group { weights: combine(decided.priorities.size, voices), voices }
}

fn voices_of(decided: Decision) -> List<Voice> {
  var voices = List<Voice>()
  for member in decided.members {
    own = weights.derive(decided.priorities.size, member.answers) else continue
    voices.push(Voice { member, weights: own })
  }

  voices
}

// An average of equal weights is those weights, but floating point would round them.
fn combine(count: Count, voices: [Voice]) -> Weights {
  proved require every voice in voices { voice.weights.parts.size == count }

  if weights.derive(count, pooled(voices)) is some(shared) and shared.is_exact { return shared }
  weights.average(count, voices.map(voice => voice.weights))
}

fn pooled(voices: [Voice]) -> List<Answer> { voices.flat_map(voice => voice.member.answers) }
