// The standard errors of weighted cases as the claims state them, from trying every pair.

part of cutoffs

// The standard error of a sample's area. `positives` and `negatives` are its cases written out.
pub spec fn sampling_error(sample: Sample, positives: [F64], negatives: [F64]) -> F64 {
  weighted_error(
    placements_of(sample.positives, true, positives, negatives),
    sample.positives,
    placements_of(sample.negatives, false, positives, negatives),
    sample.negatives,
    :sampling,
    halves_between(positives, negatives),
  )
}

pub spec fn placements_of(
  cases: [WeightedCase],
  outcome: Bool,
  positives: [F64],
  negatives: [F64],
) -> [Int] {
  cases.map(case => placement_of(case.score, outcome, positives, negatives))
}

// Tries every pair, and counts 2 for one that's correctly ordered and 1 for a tie.
pub spec fn halves_between(positives: [F64], negatives: [F64]) -> Int {
  2 * positives.sum(p => negatives.count(n => p > n))
    + positives.sum(p => negatives.count(n => p == n))
}

// Each case has a value, which is its placement or its lead. `total` is the area, or the difference
// of the areas, in halves.
pub spec fn weighted_error(
  positive_values: [Int],
  positives: [WeightedCase],
  negative_values: [Int],
  negatives: [WeightedCase],
  kind: WeightKind,
  total: Int,
) -> F64 {
  require positive_values.size == positives.size, negative_values.size == negatives.size

  variance = weighted_variance(positive_values, positives, kind, total)
    + weighted_variance(negative_values, negatives, kind, total)
  variance.sqrt() / (2.0 * float_of(weight_of(positives)) * float_of(weight_of(negatives)))
}

// One outcome's part of the variance, for m cases that weigh W.
pub spec fn weighted_variance(
  values: [Int],
  cases: [WeightedCase],
  kind: WeightKind,
  total: Int,
) -> F64 {
  require values.size == cases.size

  squares = sum_of(weighted_squares(values, cases, kind, total)).value()
  m = cases.size
  w = weight_of(cases)
  match kind {
    :repeats => squares / (float_of(w) * float_of(w - 1))
    :sampling => float_of(m) / float_of(m - 1) * squares / (float_of(w) * float_of(w))
  }
}

// Each value's squared distance from the mean `total / W`, times its case's weight, or for sampling
// weights the square of that. The distance is multiplied by W, which makes it a whole number.
pub spec fn weighted_squares(
  values: [Int],
  cases: [WeightedCase],
  kind: WeightKind,
  total: Int,
) -> [F64] {
  require values.size == cases.size

  range_list(0, cases.size).map(i => {
    weight = float_of(cases[i].weight)
    distance = float_of(values[i] * weight_of(cases) - total)
    match kind {
      :repeats => weight * distance * distance
      :sampling => weight * weight * distance * distance
    }
  })
}
