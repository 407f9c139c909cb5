// Finds the answers that contradict the rest, by leaving each out and seeing what the others imply.
import ./answers { Answer, max_times }
import ./circles
import ./islands
import ./weights

// An answer that's in no circle is still doubted if the rest miss it by this factor.
const doubtful_gap = 3.0

// `implied` is what the other answers make of this one's `times`, and `gap` is the factor between
// the two.
pub data Doubt { answer: Answer, circle_count: Int, implied: F64, gap: F64 }

// The worst offender comes first. That's the answer in the most circles, then the one furthest from
// the rest, and then the gentlest tilt, which is the likeliest to have been a toss-up.
pub fn find(count: Size, answers: [Answer]) -> List<Doubt> {
  all_circles = circles.find(count, answers)
  var found = List<Doubt>()
  for answer in answers {
    implied = implied_by_rest(count, answers, answer) else continue
    circle_count = all_circles.count(circle => circle.has(answer))

    // Nobody is blamed for not tilting further than the seesaw goes.
    if circle_count > 0 or gap_from(answer, min(implied, F64(max_times))) >= doubtful_gap {
      found.push(Doubt { answer, circle_count, implied, gap: gap_from(answer, implied) })
    }
  }

  found.sort_by(doubt => (-doubt.circle_count, -doubt.gap, doubt.answer.times))
  found
}

// How many times the answer's heavier priority outweighs its lighter one, going by the other
// answers. It's none if no chain of them joins the two.
pub fn implied_by_rest(count: Size, answers: [Answer], answer: Answer) -> F64? {
  rest = answers.filter(other => not other.is_about(answer.pair()))
  labels = islands.labels(count, rest)
  island = List.filled_by(count, at => at).filter(at => labels[at] == labels[answer.heavier])
  asked = try renumbered(answer, island)
  found = try weights.derive(island.size, rest.filter_map(other => renumbered(other, island)))
  found.ratio(asked.heavier, asked.lighter)
}

// The same answer, with each priority known by its place on the island.
fn renumbered(answer: Answer, island: [Int]) -> Answer? {
  Answer {
    ..answer,
    heavier: try island.find(answer.heavier),
    lighter: try island.find(answer.lighter),
  }
}

// It's rounded so that gaps which are really the same compare as equal.
fn gap_from(answer: Answer, implied: F64) -> F64 {
  times = F64(answer.times)
  max(times / implied, implied / times).round_to(3)
}
