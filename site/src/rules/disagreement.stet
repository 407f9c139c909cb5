// Where the members of a group are furthest apart.
import ./answers { Answer, Count, Pair, answer_to }
import ./group { Voice }
import ./questions
import ./rounding { percentages }

// The percentage that one member gives a priority.
pub data Opinion { member: Text, percent: Int }

// What each member gives one priority, from the least to the most.
pub data Spread { key priority: Size, opinions: List<Opinion> } where not opinions.is_empty()

pub fn Spread.lowest(self) -> Opinion { @opinions[0] }
pub fn Spread.highest(self) -> Opinion { @opinions[@opinions.size - 1] }
pub fn Spread.width(self) -> Int { @highest().percent - @lowest().percent }

// Two members really are as far apart as the page says.
pub proof fn width_is_reached(spread: Spread) {
  claim if spread.width() returns width {
    any a in spread.opinions {
      any b in spread.opinions { a.percent - b.percent == width }
    }
  }
}

// The widest comes first. It goes by the rounded percentages, so that a reader can check it.
pub fn spreads(count: Count, voices: [Voice]) -> List<Spread> {
  require not voices.is_empty() and voices.all(voice => voice.weights.parts.size == count)
  claim never panics
  claim terminates
  claim result.size == count
  claim every priority in 0..count {
    any spread in result { spread.priority == priority }
  }

  claim every at in 1..result.size { result[at - 1].width() >= result[at].width() }

  // Each member has one opinion, which is their own percentage.
  claim every spread in result {
    spread.opinions.size == voices.size and every voice in voices {
      any opinion in spread.opinions { is_opinion_of(voice, spread.priority, opinion) }
    }
  }

  // No two members are further apart than the page says.
  claim every spread in result {
    every a in spread.opinions {
      every b in spread.opinions { a.percent - b.percent <= spread.width() }
    }
  }

  shown = voices.map(voice => (voice.member.name, percentages(voice.weights)))
  found = List.filled_by(count, priority => {
    opinions = shown.map(((member, own)) => Opinion { member, percent: own[priority] })
    Spread { priority, opinions: opinions.sorted_by(opinion => opinion.percent) }
  })

  found.sorted_by(spread => -spread.width())
}

spec fn is_opinion_of(voice: Voice, priority: Size, opinion: Opinion) -> Bool {
  opinion.member == voice.member.name
    and percentages(voice.weights).get(priority) == opinion.percent
}

pub data Stand { member: Text, answer: Answer }

// The two members who tilted one seesaw furthest from each other, and the factor between them.
pub data Split { pair: Pair, leftmost: Stand, rightmost: Stand, gap: F64 } where gap > 0.0

// The widest comes first, and pairs on which everyone agrees are left out.
pub fn splits(count: Count, voices: [Voice]) -> List<Split> {
  claim never panics
  claim terminates
  claim every at in 1..result.size { result[at - 1].gap >= result[at].gap }
  claim every split in result { names_the_extremes(split, voices) }
  claim every pair in questions.all_pairs(count) {
    is_agreed(pair, voices) or any split in result { split.pair == pair }
  }

  found = questions.all_pairs(count).filter_map(pair => split_on(pair, voices))
  found.sorted_by(split => -split.gap)
}

spec fn tilt_of(voice: Voice, pair: Pair) -> Int? {
  (try answer_to(pair, voice.member.answers)).tilt(pair)
}

spec fn is_agreed(pair: Pair, voices: [Voice]) -> Bool {
  every a in voices {
    every b in voices {
      if tilt_of(a, pair) is some(one) and tilt_of(b, pair) is some(other) { one == other }
    }
  }
}

// Both members gave these answers, which differ, and nobody tilted further either way.
spec fn names_the_extremes(split: Split, voices: [Voice]) -> Bool {
  (left, right) = (split.leftmost.answer.tilt(split.pair), split.rightmost.answer.tilt(split.pair))
  was_taken(split.leftmost, split.pair, voices)
    and was_taken(split.rightmost, split.pair, voices)
    and left < right
    and (every voice in voices {
      if tilt_of(voice, split.pair) is some(tilt) { left <= tilt <= right }
    })
}

spec fn was_taken(stand: Stand, pair: Pair, voices: [Voice]) -> Bool {
  stand.answer.is_about(pair) and any voice in voices {
    voice.member.name == stand.member and voice.member.answers.has(stand.answer)
  }
}

fn split_on(pair: Pair, voices: [Voice]) -> Split? {
  claim if result is some(split) {
    split.pair == pair and names_the_extremes(split, voices)
  } else {
    is_agreed(pair, voices)
  }

  stands = voices.filter_map(voice => stand_on(pair, voice))
  leftmost = try stands.min_by(stand => stand.answer.tilt(pair))
  rightmost = try stands.max_by(stand => stand.answer.tilt(pair))
  if leftmost.answer.tilt(pair) == rightmost.answer.tilt(pair) { return none }
  gap = left_to_right(pair, leftmost.answer) / left_to_right(pair, rightmost.answer)
  Split { pair, leftmost, rightmost, gap }
}

fn stand_on(pair: Pair, voice: Voice) -> Stand? {
  Stand { member: voice.member.name, answer: try answer_to(pair, voice.member.answers) }
}

fn left_to_right(pair: Pair, answer: Answer) -> F64 {
  claim 0.1 <= result <= 9.0

  if answer.heavier == pair.left { F64(answer.times) } else { 1.0 / F64(answer.times) }
}
