// The standard errors of weighted cases as the claims state them, from trying every pair. Nothing
// here runs. The code is in variance.stet.

part of cutoffs

// The standard error of a sample's area. `positives` and `negatives` are its cases written out.
pub spec fn sampling_error(sample: Sample, positives: [F64], negatives: [F64]) -> F64 {
  weighted_error(
    placements_of(sample.positives, true, positives, negatives),
    sample.positives,
    placements_of(sample.negatives, false, positives, negatives),
    sample.negatives,
    :sampling,
    halves_between(positives, negatives),
  )
}

pub spec fn placements_of(
  cases: [WeightedCase],
  outcome: Bool,
  positives: [F64],
  negatives: [F64],
) -> [Int] {
  cases.map(case => placement_of(case.score, outcome, positives, negatives))
}

// Each case has a value, which is its placement or its lead. `total` is the area, or the difference
// of the areas, in halves.
pub spec fn weighted_error(
  positive_values: [Int],
  positives: [WeightedCase],
  negative_values: [Int],
  negatives: [WeightedCase],
  kind: WeightKind,
  total: Int,
) -> F64 {
  require positive_values.size == positives.size, negative_values.size == negatives.size

  variance = weighted_variance(positive_values, positives, kind, total)
    + weighted_variance(negative_values, negatives, kind, total)
  variance.sqrt() / (2.0 * float_of(weight_of(positives)) * float_of(weight_of(negatives)))
}

// One outcome's part of the variance, for m cases that weigh W.
pub spec fn weighted_variance(
  values: [Int],
  cases: [WeightedCase],
  kind: WeightKind,
  total: Int,
) -> F64 {
  require values.size == cases.size

  squares = sum_of(weighted_squares(values, cases, kind, total)).value()
  m = cases.size
  w = weight_of(cases)
  match kind {
    :repeats => squares / (float_of(w) * float_of(w - 1))
    :sampling => float_of(m) / float_of(m - 1) * squares / (float_of(w) * float_of(w))
  }
}

pub spec fn weighted_squares(
  values: [Int],
  cases: [WeightedCase],
  kind: WeightKind,
  total: Int,
) -> [F64] {
  require values.size == cases.size

  range_list(0, cases.size)
    .map(i => weighted_square(values[i], cases[i].weight, kind, weight_of(cases), total))
}

// A value's squared distance from the mean `total / w`, times its case's weight, or for sampling
// weights the square of that. The distance is multiplied by w, which makes it a whole number.
pub spec fn weighted_square(value: Int, weight: Int, kind: WeightKind, w: Int, total: Int) -> F64 {
  distance = float_of(value * w - total)
  match kind {
    :repeats => float_of(weight) * distance * distance
    :sampling => float_of(weight) * float_of(weight) * distance * distance
  }
}

// The standard error of the difference between two scorers' areas.
pub spec fn weighted_paired_error(
  first: [F64],
  second: [F64],
  outcomes: [Bool],
  weights: [Int],
  kind: WeightKind,
) -> F64 {
  require first.size == outcomes.size, second.size == outcomes.size, weights.size == outcomes.size

  weighted_error(
    weighted_leads(first, second, outcomes, weights, true, outcomes.size),
    cases_with(first, outcomes, weights, true),
    weighted_leads(first, second, outcomes, weights, false, outcomes.size),
    cases_with(first, outcomes, weights, false),
    kind,
    weighted_halves(first, outcomes, weights) - weighted_halves(second, outcomes, weights),
  )
}

// For each case before `end` that has this outcome and a weight above 0, its placement by the first
// scorer minus its own placement by the second.
pub spec fn weighted_leads(
  first: [F64],
  second: [F64],
  outcomes: [Bool],
  weights: [Int],
  outcome: Bool,
  end: Int,
) -> [Int] {
  require 0 <= end <= first.size, end <= second.size
  claim result.size == cases_with(first[..end], outcomes, weights, outcome).size

  if end == 0 { return [] }
  case = end - 1
  earlier = weighted_leads(first, second, outcomes, weights, outcome, case)
  if weight_at(case, outcomes, weights, outcome) == 0 { return earlier }
  lead = weighted_placement(first[case], outcome, first, outcomes, weights)
    - weighted_placement(second[case], outcome, second, outcomes, weights)
  earlier + [lead]
}

pub spec fn weighted_placement(
  score: F64,
  outcome: Bool,
  scores: [F64],
  outcomes: [Bool],
  weights: [Int],
) -> Int {
  placement_of(
    score,
    outcome,
    written_out(cases_with(scores, outcomes, weights, true)),
    written_out(cases_with(scores, outcomes, weights, false)),
  )
}

spec fn weighted_placements(
  scores: [F64],
  outcomes: [Bool],
  weights: [Int],
  outcome: Bool,
) -> [Int] {
  cases_with(scores, outcomes, weights, outcome)
    .map(case => weighted_placement(case.score, outcome, scores, outcomes, weights))
}

pub spec fn weighted_halves(scores: [F64], outcomes: [Bool], weights: [Int]) -> Int {
  halves_between(
    written_out(cases_with(scores, outcomes, weights, true)),
    written_out(cases_with(scores, outcomes, weights, false)),
  )
}

// As `weighted_squares`, given just the weights. If there are none, each value weighs 1.
spec fn squares_by_weight(values: [Int], weights: [Int]?, kind: WeightKind, total: Int) -> [F64] {
  require if weights is some(given) { given.size == values.size }

  given =
    weights else return values.map(value => weighted_square(value, 1, kind, values.size, total))
  range_list(0, values.size)
    .map(i => weighted_square(values[i], given[i], kind, given.sum(), total))
}

// Selecting one outcome's cases, and dropping those of weight 0, keeps the two scorers in step.
proof fn weighted_cases_line_up(
  first: [F64],
  second: [F64],
  outcomes: [Bool],
  weights: [Int],
  outcome: Bool,
  end: Int,
) {
  require 0 <= end <= first.size, end <= second.size

  spec leads = weighted_leads(first, second, outcomes, weights, outcome, end)
  spec a = cases_with(first[..end], outcomes, weights, outcome)
  spec b = cases_with(second[..end], outcomes, weights, outcome)
  claim a.size == leads.size and b.size == leads.size
  claim every i, lead in leads {
    lead
      == weighted_placement(a[i].score, outcome, first, outcomes, weights)
        - weighted_placement(b[i].score, outcome, second, outcomes, weights)
  }

  if end > 0 {
    weighted_cases_line_up(first, second, outcomes, weights, outcome, end - 1)
  }
}

// The two scorers' lists of placements and the list of weights hold each case at the same index.
proof fn weighted_cases_pair_up(
  first: [F64],
  second: [F64],
  outcomes: [Bool],
  weights: [Int],
  kind: WeightKind,
  outcome: Bool,
  a: Scorer,
  b: Scorer,
) {
  spec by_first = if outcome { a.positive_placements } else { a.negative_placements }
  spec by_second = if outcome { b.positive_placements } else { b.negative_placements }

  require first.size == outcomes.size, second.size == outcomes.size, weights.size == outcomes.size
  require every weight in weights { 0 <= weight < 1 << 63 }
  require by_first == weighted_placements(first, outcomes, weights, outcome)
  require by_second == weighted_placements(second, outcomes, weights, outcome)

  spec leads = weighted_leads(first, second, outcomes, weights, outcome, outcomes.size)
  spec cases = cases_with(first, outcomes, weights, outcome)
  spec selected = selected_weights(outcomes, weights, outcome)
  spec total =
    weighted_halves(first, outcomes, weights) - weighted_halves(second, outcomes, weights)
  claim by_first.size == by_second.size == selected.size == cases.size
  claim differences(by_first, by_second) == leads and selected.sum() == weight_of(cases)
  claim identical(
    squares_by_weight(differences(by_first, by_second), selected, kind, total),
    weighted_squares(leads, cases, kind, total),
  )

  weighted_cases_line_up(first, second, outcomes, weights, outcome, outcomes.size)
  weights_line_up(first, outcomes, weights, outcome, outcomes.size)
}
