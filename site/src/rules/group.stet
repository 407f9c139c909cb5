// The group's weights, in which each member whose answers connect has an equal say.
import ./answers { Answer, Count, are_within }
import ./decision { Decision, Member }
import ./exact { fits, is_consistent }
import ./islands { is_connected }
import ./weights { Weights }

// A member who's counted, and their own weights.
pub data Voice { member: Member, weights: Weights }

pub type Group { pub readonly voices: List<Voice>, pub readonly weights: Weights }
  claim not @voices.is_empty()
  claim every voice in @voices { voice.weights.parts.size == @weights.parts.size }

pub fn gather(decided: Decision) -> Group? {
  spec count = decided.priorities.size
  claim never panics
  claim terminates

  // The group has weights just when some member's answers connect, and only such members count.
  claim (result is not none)
    == (count >= 2 and any member in decided.members { is_connected(count, member.answers) })
  claim if result is some(group) {
    every voice in group.voices {
      decided.members.has(voice.member) and is_connected(count, voice.member.answers)
    }
  }

  // Nobody whose answers connect is left out.
  claim if result is some(group) {
    every member in decided.members {
      if is_connected(count, member.answers) {
        any voice in group.voices { voice.member == member }
      }
    }
  }

  // Nobody is counted twice.
  claim if result is some(group) {
    group.voices.map(voice => voice.member)
      == decided.members.filter(member => is_connected(count, member.answers))
  }

  // A member has the same weights here as on their own screen, which come from their answers alone.
  claim if result is some(group) {
    every voice in group.voices { weights.derive(count, voice.member.answers) == voice.weights }
  }

  claim if result is some(group) {
    every voice in group.voices {
      if is_consistent(count, voice.member.answers) {
        fits(voice.weights.parts, count, voice.member.answers)
      }
    }
  }

  // The group's weights are called exact just when all of those members' answers agree.
  claim if result is some(group) {
    group.weights.parts.size == count
      and group.weights.is_exact == is_consistent(count, pooled(group.voices))
  }

  // If those members agree perfectly, the group gets exactly their ratios.
  claim if result is some(group) and is_consistent(count, pooled(group.voices)) {
    fits(group.weights.parts, count, pooled(group.voices))
  }

  // If they all reach the same compromise, the group has it too.
  claim if result is some(group) and share_a_compromise(group.voices) {
    every voice in group.voices { voice.weights == group.weights }
  }

  voices = voices_of(decided)
  if voices.is_empty() { return none }
  Group { weights: combine(decided.priorities.size, voices), voices }
}

spec fn share_a_compromise(voices: [Voice]) -> Bool {
  every a in voices {
    every b in voices { a.weights == b.weights and not a.weights.is_exact }
  }
}

fn voices_of(decided: Decision) -> List<Voice> {
  spec count = decided.priorities.size
  var voices = List<Voice>()
  for seat, member in decided.members {
    invariant voices.map(voice => voice.member)
      == decided.members[..seat].filter(it => count >= 2 and is_connected(count, it.answers))

    own = weights.derive(decided.priorities.size, member.answers) else continue
    voices.push(Voice { member, weights: own })
  }

  voices
}

// An average of equal weights is those weights, but floating point would round them.
fn combine(count: Count, voices: [Voice]) -> Weights {
  proved require count >= 2 and (every voice in voices { voice.weights.parts.size == count })
  proved require every voice in voices { are_within(count, voice.member.answers) }
  proved require voices.first() is some(voice) and is_connected(count, voice.member.answers)
  proved require voices[0].weights.is_exact == is_consistent(count, voices[0].member.answers)
  claim result.parts.size == count and result.is_exact == is_consistent(count, pooled(voices))
  claim if result.is_exact { fits(result.parts, count, pooled(voices)) }
  claim if share_a_compromise(voices) { result == voices[0].weights }

  everyone = pooled(voices)

  // One member's answers connect, so everyone's together do.
  prove every answer in voices[0].member.answers { everyone.has(answer) }
  if weights.derive(count, everyone) is some(shared) and shared.is_exact { return shared }
  first = voices[0].weights
  if not first.is_exact and voices.all(voice => voice.weights == first) { return first }
  weights.average(count, voices.map(voice => voice.weights))
}

fn pooled(voices: [Voice]) -> List<Answer> { voices.flat_map(voice => voice.member.answers) }
