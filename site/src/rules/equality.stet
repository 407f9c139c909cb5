// What the claims mean by one figure being more than another. The code says it separately, in
// `Weights.slack_for`, so that a slip in either is caught by the other.
import ./weights { Weights }

// `a` is more than `b`, and by over a millionth of a point if the weights aren't exact. One point
// is `point` in the figures' units.
pub spec fn is_more_in(point: Int, a: Int, b: Int, by: Weights) -> Bool {
  a > b and (by.is_exact or (a - b) * 1_000_000 > point)
}

// These are for the usual units, in which a point is the sum of the weights' parts.
pub spec fn is_more(a: Int, b: Int, by: Weights) -> Bool { is_more_in(by.parts.sum(), a, b, by) }

pub spec fn are_equal(a: Int, b: Int, by: Weights) -> Bool {
  not is_more(a, b, by) and not is_more(b, a, by)
}
