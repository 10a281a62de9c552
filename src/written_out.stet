// What claims need in order to treat weighted cases as the cases written out.

part of cutoffs

// The cases that have this outcome and a weight above 0.
pub spec fn cases_with(
  scores: [F64],
  outcomes: [Bool],
  weights: [Int],
  outcome: Bool,
) -> [WeightedCase] {
  if scores.size == 0 { return [] }
  last = scores.size - 1
  earlier = cases_with(scores[..last], outcomes, weights, outcome)
  weight = weight_at(last, outcomes, weights, outcome)
  if weight == 0 { earlier } else { earlier + [WeightedCase { score: scores[last], weight }] }
}

// A case's weight if it has this outcome, and otherwise 0.
pub spec fn weight_at(index: Int, outcomes: [Bool], weights: [Int], outcome: Bool) -> Int {
  weight = weights.get(index) else return 0

  // A proof's integers have no limit, but no caller can pass a larger weight.
  if outcomes.get(index) == outcome and 0 < weight < 1 << 63 { weight } else { 0 }
}

// Each case's score, as many times as its weight.
pub spec fn written_out(cases: [WeightedCase]) -> [F64] {
  claim result.size == weight_of(cases)

  last = cases.last() else return []
  written_out(cases[..cases.size - 1]) + copies(last.score, last.weight)
}

pub spec fn copies<T: Exact>(item: T, count: Int) -> [T] {
  claim result.size == max(count, 0) and every each in result { identical(each, item) }

  if count <= 0 { [] } else { copies(item, count - 1) + [item] }
}

pub spec fn weight_of(cases: [WeightedCase]) -> Int { cases.sum(case => case.weight) }

spec fn scores_of(cases: [WeightedCase]) -> [F64] { cases.map(case => case.score) }

spec fn flagged_weight(cases: [WeightedCase], cutoff: Cutoff) -> Int {
  cases.sum(case => if cutoff.flags(case.score) { case.weight } else { 0 })
}

// Whether these are the counts that you'd get by trying the cutoff on each case, and adding
// weights.
spec fn Counts.are_weighed(
  self,
  cutoff: Cutoff,
  positives: [WeightedCase],
  negatives: [WeightedCase],
) -> Bool {
  @hits == flagged_weight(positives, cutoff)
    and @false_alarms == flagged_weight(negatives, cutoff)
    and @hits + @misses == weight_of(positives)
    and @false_alarms + @correct_rejections == weight_of(negatives)
}

// As `is_sweep_of`, with counts that go by weight.
spec fn is_weighted_sweep_of(
  rows: [Row],
  positives: [WeightedCase],
  negatives: [WeightedCase],
) -> Bool {
  rows.size > 0
    and rows[0].cutoff is :above_all
    and (every row in rows { row.counts.are_weighed(row.cutoff, positives, negatives) })
    and (every i in 1..rows.size {
      follows(rows[i - 1].cutoff, rows[i].cutoff, scores_of(positives), scores_of(negatives))
    })
    and (every score in scores_of(positives) { rows[rows.size - 1].cutoff.flags(score) })
    and (every score in scores_of(negatives) { rows[rows.size - 1].cutoff.flags(score) })
}

// Whether the scores are those of the cases written out, in any order.
spec fn stands_for(cases: [WeightedCase], scores: [F64]) -> Bool {
  scores.size == weight_of(cases)
    and are_among(scores_of(cases), scores)
    and are_among(scores, scores_of(cases))
    and every cutoff: Cutoff {
      flagged_among(scores, cutoff) == flagged_weight(cases, cutoff)
    }
}

spec fn are_among(scores: [F64], others: [F64]) -> Bool {
  every score in scores {
    any other in others { identical(score, other) }
  }
}

proof fn writing_out_keeps_weights(cases: [WeightedCase], cutoff: Cutoff) {
  claim flagged_among(written_out(cases), cutoff) == flagged_weight(cases, cutoff)

  last = cases.last() else return
  writing_out_keeps_weights(cases[..cases.size - 1], cutoff)
  prove flagged_among(copies(last.score, last.weight), cutoff)
    == if cutoff.flags(last.score) { last.weight } else { 0 }
}

proof fn writing_out_keeps_scores(cases: [WeightedCase]) {
  claim are_among(scores_of(cases), written_out(cases))
  claim are_among(written_out(cases), scores_of(cases))

  last = cases.last() else return
  writing_out_keeps_scores(cases[..cases.size - 1])
  prove identical(written_out(cases)[written_out(cases).size - 1], last.score)
}

// The cases that are selected before `end` have the weights that are selected without their scores.
proof fn weights_line_up(scores: [F64], outcomes: [Bool], weights: [Int], outcome: Bool, end: Int) {
  require 0 <= end <= scores.size, end <= weights.size
  require every weight in weights { 0 <= weight < 1 << 63 }

  spec cases = cases_with(scores[..end], outcomes, weights, outcome)
  claim cases.map(case => case.weight) == selected_weights(outcomes, weights[..end], outcome)
  claim cases.size == number_with(outcomes, weights[..end], outcome)
  claim weight_of(cases) == weight_with(outcomes, weights[..end], outcome)

  if end > 0 { weights_line_up(scores, outcomes, weights, outcome, end - 1) }
}

proof fn order_of_cases_is_ignored(cases: [WeightedCase], given: [WeightedCase]) {
  require is_permutation(cases, given)
  claim stands_for(cases, written_out(given))

  writing_out_keeps_scores(given)
  prove are_among(scores_of(cases), scores_of(given))
  prove are_among(scores_of(given), scores_of(cases))
  prove every cutoff: Cutoff {
    flagged_among(written_out(given), cutoff) == flagged_weight(cases, cutoff)
  } by {
    writing_out_keeps_weights(given, cutoff)
  }
}

proof fn weighed_rows_are_true(
  rows: [Row],
  positives: [WeightedCase],
  negatives: [WeightedCase],
  all_positives: [F64],
  all_negatives: [F64],
) {
  require is_weighted_sweep_of(rows, positives, negatives)
  require stands_for(positives, all_positives), stands_for(negatives, all_negatives)
  claim is_sweep_of(rows, all_positives, all_negatives)
}

// In an ascending list, the cases that a cutoff doesn't flag come first.
proof fn first_cases_are_unflagged(cases: [WeightedCase], cutoff: Cutoff, unflagged: Int) {
  require is_ascending(scores_of(cases))
  require unflagged == cases.size - flagged_among(scores_of(cases), cutoff)
  claim 0 <= unflagged <= cases.size
  claim flagged_weight(cases, cutoff) == weight_of(cases) - weight_of(cases[..unflagged])

  spec at = cases.find_where(case => cutoff.flags(case.score)) else cases.size
  split_gives_count(scores_of(cases), cutoff, at)
  prove flagged_weight(cases[..at], cutoff) == 0
  prove flagged_weight(cases[at..], cutoff) == weight_of(cases[at..])
}
