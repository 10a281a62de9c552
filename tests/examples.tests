// Cases and settings that several tests share.

import cutoffs { Costs }
import ./model { Cases }

pub const dear_misses = Costs { miss: 10, false_alarm: 1 }

// The most that the weights may add up to.
pub const trillion = 1_000_000_000_000

// Six cases, with a tie between a positive and a negative at 0.6.
pub const six = Cases {
  scores: [0.9, 0.8, 0.6, 0.6, 0.3, 0.1],
  outcomes: [true, false, true, false, true, false],
}

// Scores for those cases that rank them the same way, and have three places.
pub const fine_scores: List<F64> = [0.913, 0.826, 0.647, 0.647, 0.358, 0.104]

// The ratings of 109 CT images, from 1 to 5, in table I of Hanley and McNeil (Radiology, 1982).
pub fn ct_ratings() -> Cases {
  var cases = Cases { scores: [], outcomes: [] }
  for (outcome, tally) in [(false, [33, 6, 6, 11, 2]), (true, [3, 2, 2, 11, 33])] {
    for index, count in tally {
      cases.scores.grow_by(count, F64(index + 1))
      cases.outcomes.grow_by(count, outcome)
    }
  }

  cases
}
