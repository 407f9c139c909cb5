// Chooses what to ask a member next.
import ./answers { Answer, Pair, are_within }
import ./doubts { Doubt }
import ./islands

pub fn pair_count(count: Int) -> Int { count * (count - 1) / 2 }

// New pairs come first. After those, it asks again about each doubt, but never a third time.
pub fn next(count: Size, answers: [Answer], doubts: [Doubt], skipped: [Pair]) -> Pair? {
  again = doubts.filter(doubt => not doubt.answer.is_confirmed).map(doubt => doubt.answer.pair())
  (most_useful_first(count, answers) + again).first_where(pair => not skipped.has(pair))
}

// Pairs that join two islands come first, so that weights appear as soon as they can. Then come the
// priorities that have been asked about least.
fn most_useful_first(count: Size, answers: [Answer]) -> List<Pair> {
  require are_within(count, answers)

  labels = islands.labels(count, answers)
  asked = List.filled_by(count, at => answers.count(answer => answer.mentions(at)))
  unanswered(count, answers).sorted_by(pair => {
    (labels[pair.left] == labels[pair.right], asked[pair.left] + asked[pair.right])
  })
}

fn unanswered(count: Size, answers: [Answer]) -> List<Pair> {
  all_pairs(count).filter(pair => not answers.any(answer => answer.is_about(pair)))
}

pub fn all_pairs(count: Size) -> List<Pair> {
  var pairs = List<Pair>()
  for left in 0..count {
    for right in left + 1..count { pairs.push(Pair { left, right }) }
  }

  pairs
}
