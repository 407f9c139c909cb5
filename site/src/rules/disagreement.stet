// Where the members of a group are furthest apart.
import ./answers { Answer, Pair, answer_to }
import ./group { Voice }
import ./questions

pub data Mark { member: Text, percent: Int }

// What each member gives one priority, from the least to the most.
pub data Spread { key priority: Size, marks: List<Mark> } where not marks.is_empty()

pub fn Spread.lowest(self) -> Mark { @marks[0] }
pub fn Spread.highest(self) -> Mark { @marks[@marks.size - 1] }
pub fn Spread.width(self) -> Int { @highest().percent - @lowest().percent }

// The widest comes first. It goes by the rounded percentages, so that a reader can check it.
pub fn spreads(count: Size, voices: [Voice]) -> List<Spread> {
  shown = voices.map(voice => (voice.member.name, voice.weights.percentages()))
  found = List.filled_by(count, priority => {
    marks = shown.map(((member, percentages)) => Mark { member, percent: percentages[priority] })
    Spread { priority, marks: marks.sorted_by(mark => mark.percent) }
  })

  found.sorted_by(spread => -spread.width())
}

pub data Stand { member: Text, answer: Answer }

// The two members who tilted one seesaw furthest from each other, and the factor between them.
pub data Split { pair: Pair, leftmost: Stand, rightmost: Stand, gap: F64 }

// The widest comes first, and pairs on which everyone agrees are left out.
pub fn splits(count: Size, voices: [Voice]) -> List<Split> {
  found = questions.all_pairs(count).filter_map(pair => split_on(pair, voices))
  found.filter(split => split.gap > 1.0).sorted_by(split => -split.gap)
}

fn split_on(pair: Pair, voices: [Voice]) -> Split? {
  stands = voices.filter_map(voice => stand_on(pair, voice))
  leftmost = try stands.min_by(stand => stand.answer.tilt(pair))
  rightmost = try stands.max_by(stand => stand.answer.tilt(pair))
  gap = left_to_right(pair, leftmost.answer) / left_to_right(pair, rightmost.answer)
  Split { pair, leftmost, rightmost, gap }
}

fn stand_on(pair: Pair, voice: Voice) -> Stand? {
  Stand { member: voice.member.name, answer: try answer_to(pair, voice.member.answers) }
}

fn left_to_right(pair: Pair, answer: Answer) -> F64 {
  if answer.heavier == pair.left { F64(answer.times) } else { 1.0 / F64(answer.times) }
}
