// Laws that start from the caller's own lists, so that they don't rest on how a Sweep describes
// its cases. This file is only here for its proofs, and users can't import it.

import ./cutoffs { Costs, Counts, Cutoff, Limits, Sweep }

// No cutoff separates tied scores, or flags a case while it passes over a higher one.
pub proof fn ties_stay_together(cutoff: Cutoff, a: F64, b: F64) {
  claim if a == b { cutoff.flags(a) == cutoff.flags(b) }
  claim if a > b and cutoff.flags(b) { cutoff.flags(a) }
}

// The counts at a cutoff are what you get by going through the cases one at a time.
pub proof fn every_case_is_counted(scores: [F64], outcomes: [Bool], lowest: F64) {
  claim if Sweep.new(scores, outcomes) returns sweep {
    counts = sweep.counts_at(:at_least(lowest))
    cases = range_list(0, scores.size)
    counts.hits == cases.count(i => outcomes[i] and scores[i] >= lowest)
      and counts.misses == cases.count(i => outcomes[i] and not (scores[i] >= lowest))
      and counts.false_alarms == cases.count(i => not outcomes[i] and scores[i] >= lowest)
      and counts.correct_rejections
        == cases.count(i => not outcomes[i] and not (scores[i] >= lowest))
  }

  if scores.size == outcomes.size {
    selection_keeps_counts(scores, outcomes, true, lowest, scores.size)
    selection_keeps_counts(scores, outcomes, false, lowest, scores.size)
  }
}

// A limit that the caller leaves out rules nothing out.
pub proof fn default_limits_permit_everything(counts: Counts) { claim Limits {}.permits(counts) }

// A caller who sets no limits is never denied the cheapest cutoff.
pub proof fn no_limits_give_the_cheapest(sweep: Sweep, costs: Costs, cutoff: Cutoff) {
  spec other = sweep.counts_at(cutoff)
  claim sweep.cheapest(costs) is some(choice)
    and choice.cost <= other.misses * costs.miss + other.false_alarms * costs.false_alarm

  default_limits_permit_everything(other)
}

proof fn selection_keeps_counts(
  scores: [F64],
  outcomes: [Bool],
  outcome: Bool,
  lowest: F64,
  size: Int,
) {
  require 0 <= size <= scores.size, scores.size == outcomes.size

  spec selected = cutoffs.scores_with(scores[..size], outcomes, outcome)
  spec flagged = cutoffs.flagged_among(selected, :at_least(lowest))
  claim flagged == range_list(0, size).count(i => outcomes[i] == outcome and scores[i] >= lowest)
  claim selected.size - flagged
    == range_list(0, size).count(i => outcomes[i] == outcome and not (scores[i] >= lowest))

  if size > 0 {
    selection_keeps_counts(scores, outcomes, outcome, lowest, size - 1)
  }
}
