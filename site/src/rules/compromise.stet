// Weights for answers that can't all be true. They're the ones that miss the answers by the least,
// measured as the sum of the squared logarithms of the misses. When every pair has been answered,
// that's the geometric mean method of the analytic hierarchy process.
import ./answers { Answer, Count, are_within }

// What the heaviest priority weighs. It's large so that the lightest keeps its precision.
pub const most_parts = 100_000_000_000_000

// The answers have to connect every priority, or the equations have no single solution.
pub fn solve(count: Count, answers: [Answer]) -> List<Int> {
  proved require are_within(count, answers)
  claim result.size == count and (every part in result { 0 < part <= most_parts })

  logs = log_weights(count, answers)
  highest = logs.max() else 0.0

  // Dropping the last few digits lets priorities that tie come out equal.
  List.filled_by(count, at => to_parts((logs[at] - highest).round_to(10).exp()))
}

// Turns a fraction from 0 to 1 into a whole weight.
pub fn to_parts(fraction: F64) -> Int {
  claim 0 < result <= most_parts

  (fraction * F64(most_parts)).round().to_int_clamped(1, most_parts)
}

fn log_weights(count: Count, answers: [Answer]) -> List<F64> {
  proved require are_within(count, answers)
  claim result.size == count

  // Answers only fix the differences between the logarithms. Starting each coefficient at one adds
  // the condition that they total zero.
  var rows = List.filled(count, List.filled(count, 1.0)), totals = List.filled(count, 0.0)
  for answer in answers {
    log = F64(answer.times).ln()
    for (own, other, lead) in [
      (answer.heavier, answer.lighter, log),
      (answer.lighter, answer.heavier, -log),
    ] {
      rows[own][own] += 1.0
      rows[own][other] -= 1.0
      totals[own] += lead
    }
  }

  eliminate(rows, totals)
}

// Gauss-Jordan elimination. The matrix is positive definite, so no rows need swapping.
fn eliminate(take rows: List<List<F64>>, take totals: List<F64>) -> List<F64> {
  proved require totals.size == rows.size and (every row in rows { row.size == rows.size })
  claim result.size == old totals.size

  count = rows.size
  for pivot in 0..count {
    for row in 0..count {
      if row == pivot { continue }
      factor = rows[row][pivot] / rows[pivot][pivot]
      for column in pivot..count { rows[row][column] -= factor * rows[pivot][column] }
      totals[row] -= factor * totals[pivot]
    }
  }

  List.filled_by(count, at => totals[at] / rows[at][at])
}
