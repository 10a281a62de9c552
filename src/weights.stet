// Sweeps cases that each stand for many, without writing them out.

part of cutoffs

// What a case's weight means. The kinds give the same counts, and differ in their uncertainty.
pub type WeightKind =
  | repeats   // That many such cases were really seen.
  | sampling  // One case was seen, and stands for that many.

// The most that all the cases' weights may add up to.
pub const max_total_weight = 1_000_000_000_000

// Sweeps the cases as if each were written out as many times as its weight, which is from 0 up.
// This takes O(n log n) time for n cases, whatever their weights.
pub fn Sweep.weighted(scores: [F64], outcomes: [Bool], weights: [Int], kind: WeightKind) -> Sweep
    fails Problem {
  claim terminates
  claim succeeds == can_be_weighed(scores, outcomes, weights)
  claim if fails problem {
    is_first_weighted_problem(problem, scores, outcomes, weights, kind)
  }

  // So every claim about the sweep is about the cases written out.
  spec given_positives = cases_with(scores, outcomes, weights, true)
  spec given_negatives = cases_with(scores, outcomes, weights, false)
  claim if succeeds {
    identical(result.positives, written_out(given_positives))
      and identical(result.negatives, written_out(given_negatives))
  }

  // The four counts at every cutoff add up to the total weight.
  claim if succeeds {
    every row in result.rows {
      row.counts.hits + row.counts.misses + row.counts.false_alarms + row.counts.correct_rejections
        == weights.sum()
    }
  }

  // Just the sampling weights are kept for the uncertainty, each with its own case.
  claim if succeeds { (result.sample is none) == (kind is :repeats) }
  claim if succeeds and result.sample is some(sample) {
    is_permutation(sample.positives, given_positives)
      and is_permutation(sample.negatives, given_negatives)
  }

  check_cases(scores, outcomes, weights)
  proof outcomes_share_the_weight(outcomes, weights, weights.size)
  var positives = select_cases(scores, outcomes, weights, true)
  var negatives = select_cases(scores, outcomes, weights, false)
  positives.sort_by(case => case.score)
  negatives.sort_by(case => case.score)
  rows = sweep_weighted(positives, negatives)
  proof order_of_cases_is_ignored(positives, given_positives)
  proof order_of_cases_is_ignored(negatives, given_negatives)
  proof weighed_rows_are_true(
    rows,
    positives,
    negatives,
    written_out(given_positives),
    written_out(given_negatives),
  )
  Sweep {
    rows,
    sample: if kind is :sampling { Sample { positives, negatives } } else { none },
    positives: proof_only(written_out(given_positives)),
    negatives: proof_only(written_out(given_negatives)),
  }
}

// A case that counts for something.
pub data WeightedCase { score: F64, weight: Int } where weight > 0

// The cases that were seen, if their weights are sampling weights.
pub data Sample { positives: List<WeightedCase>, negatives: List<WeightedCase> }

// Returns the cases that have this outcome and a weight above 0, in the order given.
fn select_cases(
  scores: [F64],
  outcomes: [Bool],
  weights: [Int],
  outcome: Bool,
) -> List<WeightedCase> {
  require scores.size == outcomes.size, scores.size == weights.size
  claim identical(result, cases_with(scores, outcomes, weights, outcome))
  claim result.size == number_with(outcomes, weights, outcome)
  claim if every weight in weights { weight >= 0 } {
    weight_of(result) == weight_with(outcomes, weights, outcome)
  }

  claim if has_no_nan(scores) {
    every case in result { not case.score.is_nan() }
  }

  var selected = List<WeightedCase>()
  for index, score in scores {
    weight = weights[index]
    if outcomes[index] == outcome and weight > 0 { selected.push(WeightedCase { score, weight }) }
  }

  selected
}

// Returns just the weights of those cases.
fn select_weights(outcomes: [Bool], weights: [Int], outcome: Bool) -> List<Int> {
  require outcomes.size == weights.size
  claim result == selected_weights(outcomes, weights, outcome)
  claim every weight in result { weight > 0 }
  claim if every weight in weights { weight >= 0 } {
    result.sum() == weight_with(outcomes, weights, outcome)
  }

  var selected = List<Int>()
  for index, weight in weights {
    if outcomes[index] == outcome and weight > 0 { selected.push(weight) }
  }

  selected
}

// Sweeps two ascending lists as if each case were one, and then weighs each row. The cases that a
// row doesn't flag are the first ones of each list.
fn sweep_weighted(positives: [WeightedCase], negatives: [WeightedCase]) -> List<Row> {
  require positives.size > 0, negatives.size > 0
  proved require is_ascending(scores_of(positives)), is_ascending(scores_of(negatives))
  proved require weight_of(positives) <= max_total_weight, weight_of(negatives) <= max_total_weight
  claim result.size >= 2 and is_weighted_sweep_of(result, positives, negatives)

  var rows = sweep_sorted(positives.map(case => case.score), negatives.map(case => case.score))
  spec unweighted = rows
  first_positives = running_weights(positives)
  first_negatives = running_weights(negatives)
  for at, edit row in rows {
    invariant rows.size == unweighted.size
    invariant every i in at..rows.size { identical(rows[i], unweighted[i]) }
    invariant every i in 0..at {
      identical(rows[i].cutoff, unweighted[i].cutoff)
        and rows[i].counts.are_weighed(rows[i].cutoff, positives, negatives)
    }

    proof first_cases_are_unflagged(positives, row.cutoff, row.counts.misses)
    proof first_cases_are_unflagged(negatives, row.cutoff, row.counts.correct_rejections)
    misses = first_positives[row.counts.misses]
    correct_rejections = first_negatives[row.counts.correct_rejections]
    hits = first_positives[positives.size] - misses
    false_alarms = first_negatives[negatives.size] - correct_rejections
    row.counts = Counts { hits, misses, false_alarms, correct_rejections }
  }

  rows
}

// Returns the weight of the first n cases, for each n from 0 to all of them.
fn running_weights(cases: [WeightedCase]) -> List<Size> {
  proved require weight_of(cases) <= max_total_weight
  claim result.size == cases.size + 1
  claim every n, total in result { total == weight_of(cases[..n]) }

  var totals: List<Size> = [0]
  for at, case in cases { totals.push(totals[at] + case.weight) }
  totals
}

pub spec fn can_be_weighed(scores: [F64], outcomes: [Bool], weights: [Int]) -> Bool {
  are_usable(scores, outcomes, weights)
    and weight_with(outcomes, weights, true) > 0
    and weight_with(outcomes, weights, false) > 0
}

// Whether enough good cases were seen to estimate a variance.
pub spec fn can_be_estimated_by_weight(
  scores: [F64],
  outcomes: [Bool],
  weights: [Int],
  kind: WeightKind,
) -> Bool {
  can_be_weighed(scores, outcomes, weights)
    and seen_with(outcomes, weights, kind, true) >= 2
    and seen_with(outcomes, weights, kind, false) >= 2
}

// Whether nothing is wrong, unless an outcome lacks cases.
pub spec fn are_usable(scores: [F64], outcomes: [Bool], weights: [Int]) -> Bool {
  scores.size == outcomes.size == weights.size
    and has_no_nan(scores)
    and (every weight in weights { weight >= 0 })
    and weights.sum() <= 1_000_000_000_000
}

// Whether the weighted cases have this problem, and none that comes before it in `Problem`.
pub spec fn is_first_weighted_problem(
  problem: Problem,
  scores: [F64],
  outcomes: [Bool],
  weights: [Int],
  kind: WeightKind,
) -> Bool {
  sizes_agree = scores.size == outcomes.size == weights.size
  is_usable = are_usable(scores, outcomes, weights)
  match problem {
    :sizes_differ(a, b) => a == scores.size and b == outcomes.size and a != b
    :weight_count_differs(a, b) =>
      a == weights.size and b == scores.size == outcomes.size and a != b
    :score_is_nan(index) => {
      sizes_agree and index < scores.size and scores[index].is_nan() and has_no_nan(scores[..index])
    }
    :weight_is_negative(index) => {
      sizes_agree
        and has_no_nan(scores)
        and index < weights.size
        and weights[index] < 0
        and (every weight in weights[..index] { weight >= 0 })
    }
    :total_weight_too_large => {
      sizes_agree
        and has_no_nan(scores)
        and (every weight in weights { weight >= 0 })
        and weights.sum() > 1_000_000_000_000
    }
    :no_positives => is_usable and weight_with(outcomes, weights, true) == 0
    :no_negatives => {
      is_usable
        and weight_with(outcomes, weights, true) > 0
        and weight_with(outcomes, weights, false) == 0
    }
    :too_few_cases(p, n) => {
      is_usable
        and p == seen_with(outcomes, weights, kind, true)
        and n == seen_with(outcomes, weights, kind, false)
        and min(p, n) == 1
    }
  }
}

// The total weight of the cases that have this outcome.
pub spec fn weight_with(outcomes: [Bool], weights: [Int], outcome: Bool) -> Int {
  if weights.size == 0 { return 0 }
  last = weights.size - 1
  earlier = weight_with(outcomes, weights[..last], outcome)
  if outcomes.get(last) == outcome { earlier + weights[last] } else { earlier }
}

// The number of cases that have this outcome and a weight above 0.
pub spec fn number_with(outcomes: [Bool], weights: [Int], outcome: Bool) -> Int {
  if weights.size == 0 { return 0 }
  last = weights.size - 1
  earlier = number_with(outcomes, weights[..last], outcome)
  if outcomes.get(last) == outcome and weights[last] > 0 { earlier + 1 } else { earlier }
}

// The weights of the cases that have this outcome and a weight above 0.
spec fn selected_weights(outcomes: [Bool], weights: [Int], outcome: Bool) -> [Int] {
  last = weights.last() else return []
  earlier = selected_weights(outcomes, weights[..weights.size - 1], outcome)
  if outcomes.get(weights.size - 1) == outcome and last > 0 { earlier + [last] } else { earlier }
}

// How many cases of this outcome were really seen.
pub spec fn seen_with(outcomes: [Bool], weights: [Int], kind: WeightKind, outcome: Bool) -> Int {
  match kind {
    :repeats => weight_with(outcomes, weights, outcome)
    :sampling => number_with(outcomes, weights, outcome)
  }
}

proof fn outcomes_share_the_weight(outcomes: [Bool], weights: [Int], end: Int) {
  require 0 <= end <= weights.size, weights.size == outcomes.size
  claim weight_with(outcomes, weights[..end], true) + weight_with(outcomes, weights[..end], false)
    == weights[..end].sum()

  if end > 0 { outcomes_share_the_weight(outcomes, weights, end - 1) }
}
