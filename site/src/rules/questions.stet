// Chooses what to ask a member next.
import ./answers { Answer, Count, Pair, are_compared, are_within }
import ./doubts { Doubt, circles_through }
import ./islands

pub fn pair_count(count: Int) -> Int { count * (count - 1) / 2 }

// New pairs come first. After those, it asks again about each doubt, but never a third time.
// A skip only puts off a pair that has no answer. Undo, a link or another tab may give it one.
pub fn next(count: Count, answers: [Answer], doubted: [Doubt], skipped: [Pair]) -> Pair? {
  require are_within(count, answers)
  spec is_open = any pair in all_pairs(count) { is_new(pair, answers, skipped) }
  claim never panics
  claim terminates
  claim if is_open {
    result is some(pair) and all_pairs(count).has(pair) and is_new(pair, answers, skipped)
  }

  claim if not is_open {
    result == doubted
      .first_where(doubt => not doubt.answer.is_confirmed)
      .map(doubt => doubt.answer.pair())
  }

  // The questions can't end with a doubt that was never asked about.
  claim if result is none {
    every doubt in doubted { doubt.answer.is_confirmed }
  }

  fresh = most_useful_first(count, answers).first_where(pair => not skipped.has(pair))
  if fresh is not none { return fresh }
  doubted.first_where(doubt => not doubt.answer.is_confirmed).map(doubt => doubt.answer.pair())
}

// Nobody is thanked while an answer in one of their circles hasn't had a second look.
pub proof fn circles_are_asked_about(count: Count, answers: [Answer], skipped: [Pair]) {
  require are_within(count, answers)
  claim if doubts.find(count, answers) returns doubted
      and next(count, answers, doubted, skipped) returns none {
    every answer in answers {
      answer.is_confirmed or circles_through(answer, count, answers) == 0
    }
  }
}

spec fn is_new(pair: Pair, answers: [Answer], skipped: [Pair]) -> Bool {
  not are_compared(pair.left, pair.right, answers) and not skipped.has(pair)
}

// Pairs that join two islands come first, so that weights appear as soon as they can. Then come the
// priorities that have been asked about least.
fn most_useful_first(count: Count, answers: [Answer]) -> List<Pair> {
  require are_within(count, answers)

  labels = islands.labels(count, answers)
  asked = List.filled_by(count, at => answers.count(answer => answer.mentions(at)))
  unanswered(count, answers).sorted_by(pair => {
    (labels[pair.left] == labels[pair.right], asked[pair.left] + asked[pair.right])
  })
}

fn unanswered(count: Count, answers: [Answer]) -> List<Pair> {
  all_pairs(count).filter(pair => not answers.any(answer => answer.is_about(pair)))
}

pub fn all_pairs(count: Count) -> List<Pair> {
  claim every pair in result { pair.left < pair.right < count }
  claim every right in 0..count {
    every left in 0..right {
      any pair in result { pair.left == left and pair.right == right }
    }
  }

  var pairs = List<Pair>()
  for left in 0..count {
    for right in left + 1..count { pairs.push(Pair { left, right }) }
  }

  pairs
}
