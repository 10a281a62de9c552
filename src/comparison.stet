// DeLong's paired test of two scorers on the same cases.

part of cutoffs

pub data Comparison {
  first: Estimate,
  second: Estimate,

  // The first area minus the second. Its interval stops at -1 and 1.
  difference: Estimate,

  // The difference in standard errors, and its two-sided p-value. Equal areas give 0 and 1. Both
  // are none if the areas differ and the standard error is 0, since the test then has nothing to go
  // by.
  z: F64?,
  p_value: F64?,
}

// Compares the areas of two scorers, where `first[i]`, `second[i]` and `outcomes[i]` belong to the
// same case. The scorers needn't share a scale. This fails as `Sweep.new` and `estimate_area` do,
// and takes O(n log n) time.
pub fn compare(
  first: [F64],
  second: [F64],
  outcomes: [Bool],
  confidence: Confidence = 0.95,
) -> Comparison fails Problem {
  claim terminates
  claim succeeds == (can_be_estimated(first, outcomes) and can_be_estimated(second, outcomes))

  // The second scorer is only blamed if nothing is wrong with the first.
  claim if fails problem {
    is_first_problem(
      problem,
      if can_be_estimated(first, outcomes) { second } else { first },
      outcomes,
    )
  }

  // Each scorer gets the estimate that it would get alone.
  claim if succeeds {
    identical(result.first, Sweep.new(first, outcomes).estimate_area(confidence))
      and identical(result.second, Sweep.new(second, outcomes).estimate_area(confidence))
  }

  // The areas are subtracted as whole numbers.
  spec exact_lead = halves_of(first, outcomes) - halves_of(second, outcomes)
  spec pairs = outcomes.count(outcome => outcome) * outcomes.count(outcome => not outcome)
  claim if succeeds {
    identical(result.difference.value, F64(exact_lead) / F64(2 * pairs))
  }

  claim if succeeds { result.difference.has_interval(confidence, lowest: -1.0) }

  // Each case is paired with itself.
  claim if succeeds {
    identical(result.difference.standard_error, paired_error(first, second, outcomes))
  }

  claim if succeeds { result.has_test(exact_lead) }

  a = Scorer.new(first, outcomes, confidence)
  b = Scorer.new(second, outcomes, confidence)
  lead = a.area.halves() - b.area.halves()
  proof cases_pair_up(first, second, outcomes, true, a.positive_placements, b.positive_placements)
  proof cases_pair_up(first, second, outcomes, false, a.negative_placements, b.negative_placements)
  prove lead == exact_lead
  error = standard_error(
    spread_of_leads(a.positive_placements, b.positive_placements, lead),
    spread_of_leads(a.negative_placements, b.negative_placements, lead),
  )

  Comparison.of(a, b, error, confidence)
}

// Compares two scorers on cases that each have a weight, which the scorers share. This fails as
// `Sweep.weighted` and `estimate_area` do, and takes O(n log n) time for n cases.
pub fn compare_weighted(
  first: [F64],
  second: [F64],
  outcomes: [Bool],
  weights: [Int],
  kind: WeightKind,
  confidence: Confidence = 0.95,
) -> Comparison fails Problem {
  claim terminates

  spec is_first_good = can_be_estimated_by_weight(first, outcomes, weights, kind)
  claim succeeds == (is_first_good and can_be_estimated_by_weight(second, outcomes, weights, kind))

  // The second scorer is only blamed if nothing is wrong with the first, or with the weights.
  spec blamed = if is_first_good { second } else { first }
  claim if fails problem {
    is_first_weighted_problem(problem, blamed, outcomes, weights, kind)
  }

  // Each scorer gets the estimate that it would get alone.
  claim if succeeds {
    identical(
      result.first,
      Sweep.weighted(first, outcomes, weights, kind).estimate_area(confidence),
    )
      and identical(
        result.second,
        Sweep.weighted(second, outcomes, weights, kind).estimate_area(confidence),
      )
  }

  // The areas are subtracted as whole numbers.
  spec exact_lead =
    weighted_halves(first, outcomes, weights) - weighted_halves(second, outcomes, weights)
  spec pairs = weight_with(outcomes, weights, true) * weight_with(outcomes, weights, false)
  claim if succeeds {
    identical(result.difference.value, float_of(exact_lead) / float_of(2 * pairs))
  }

  claim if succeeds { result.difference.has_interval(confidence, lowest: -1.0) }
  claim if succeeds { result.has_test(exact_lead) }

  // Each case is paired with itself, and has its own weight.
  claim if succeeds {
    identical(
      result.difference.standard_error,
      weighted_paired_error(first, second, outcomes, weights, kind),
    )
  }

  a = Scorer.new(first, outcomes, confidence, weights, kind)
  b = Scorer.new(second, outcomes, confidence, weights, kind)
  lead = a.area.halves() - b.area.halves()
  positive_weights = select_weights(outcomes, weights, true)
  negative_weights = select_weights(outcomes, weights, false)
  proof weighted_cases_pair_up(first, second, outcomes, weights, kind, true, a, b)
  proof weighted_cases_pair_up(first, second, outcomes, weights, kind, false, a, b)
  proof outcomes_share_the_weight(outcomes, weights, weights.size)
  prove lead == exact_lead and a.area.pairs == pairs
  error = standard_error(
    spread_of_leads(a.positive_placements, b.positive_placements, lead, positive_weights, kind),
    spread_of_leads(a.negative_placements, b.negative_placements, lead, negative_weights, kind),
  )

  Comparison.of(a, b, error, confidence)
}

// `error` is the standard error of the difference.
fn Comparison.of(a: Scorer, b: Scorer, error: F64, confidence: Confidence) -> Comparison {
  spec exact_lead = a.area.halves() - b.area.halves()
  claim identical(result.first, a.estimate) and identical(result.second, b.estimate)
  claim identical(result.difference.value, float_of(exact_lead) / float_of(2 * a.area.pairs))
  claim identical(result.difference.standard_error, error)
  claim result.difference.has_interval(confidence, lowest: -1.0) and result.has_test(exact_lead)

  lead = a.area.halves() - b.area.halves()
  difference = Estimate.around(F64(lead) / F64(2 * a.area.pairs), error, confidence, lowest: -1.0)
  z: F64? = if lead == 0 { 0.0 } else if error == 0.0 { none } else { difference.value / error }
  Comparison { first: a.estimate, second: b.estimate, difference, z, p_value: z.map(two_tails) }
}

// Whether z and the p-value follow from the difference. However small its standard error is, only 0
// leaves the test without an answer.
pub spec fn Comparison.has_test(self, exact_lead: Int) -> Bool {
  Estimate { value, standard_error: spread, .. } = @difference
  if exact_lead == 0 {
    @z == 0.0 and @p_value == 1.0
  } else if spread == 0.0 {
    @z is none and @p_value is none
  } else {
    @z is some(ratio)
      and identical(ratio, value / spread)
      and @p_value is some(p)
      and identical(p, (ratio.abs() / F64(2.0).sqrt()).erfc())
  }
}

// What a comparison needs of one scorer. Keeping just this frees its sweep before the next is made.
// The placements are in the caller's order, and leave out the cases of weight 0.
type Scorer {
  area: Area,
  estimate: Estimate,
  positive_placements: List<Placement>,
  negative_placements: List<Placement>,
}

fn Scorer.new(
  scores: [F64],
  outcomes: [Bool],
  confidence: Confidence,
  weights: [Int]? = none,
  kind: WeightKind = :repeats,
) -> Scorer fails Problem {
  claim if weights is some(given) {
    succeeds == can_be_estimated_by_weight(scores, outcomes, given, kind)
  }

  claim if weights is some(given) and fails problem {
    is_first_weighted_problem(problem, scores, outcomes, given, kind)
  }

  claim if weights is some(given) and succeeds {
    identical(
      result.estimate,
      Sweep.weighted(scores, outcomes, given, kind).estimate_area(confidence),
    )
      and result.area.halves() == weighted_halves(scores, outcomes, given)
      and result.area.pairs
        == weight_with(outcomes, given, true) * weight_with(outcomes, given, false)
  }

  claim if weights is some(given) and succeeds {
    result.positive_placements == weighted_placements(scores, outcomes, given, true)
      and result.negative_placements == weighted_placements(scores, outcomes, given, false)
  }

  sweep = match weights {
    none => Sweep.new(scores, outcomes)
    some(given) => Sweep.weighted(scores, outcomes, given, kind)
  }

  if weights is some(given) {
    proof writing_out_keeps_scores(cases_with(scores, outcomes, given, true))
    proof writing_out_keeps_scores(cases_with(scores, outcomes, given, false))
    proof weights_line_up(scores, outcomes, given, true, scores.size)
    proof weights_line_up(scores, outcomes, given, false, scores.size)
  }

  Scorer {
    area: sweep.area(),
    estimate: sweep.estimate_area(confidence),
    positive_placements: sweep.placements(select_scores(scores, outcomes, true, weights), true),
    negative_placements: sweep.placements(select_scores(scores, outcomes, false, weights), false),
  }
}

// Returns the spread of one outcome's leads. A case's lead is its placement by the first scorer
// minus its placement by the second. That gives var(a) + var(b) - 2 cov(a, b), without the digits
// that this subtraction would lose for two scorers that are nearly alike. It's inline so that
// `compare` doesn't pay for weights.
inline fn spread_of_leads(
  first: [Placement],
  second: [Placement],
  total: Halves,
  weights: [Int]? = none,
  kind: WeightKind = :repeats,
) -> Spread {
  require first.size == second.size
  require if weights is some(given) { given.size == first.size }
  proved require if weights is some(given) {
    given.sum() <= max_total_weight and every weight in given { weight > 0 }
  }

  spec squares = squares_by_weight(differences(first, second), weights, kind, total)
  claim result.kind == kind and result.cases == first.size
  claim result.weight == (weights?.sum() else first.size)
  claim identical(result.squares, sum_of(squares))

  var spread = Spread.new(kind, first.size, weights?.sum() else first.size, total)
  for i in 0..first.size {
    invariant identical(spread.squares, sum_of(squares[..i]))

    times = if weights is some(given) { times_counted(given[i], kind) } else { 1.0 }

    // Without this step, the search for the invariant's proof is slow and easily lost.
    spec distance = float_of((first[i] - second[i]) * spread.weight - total)
    prove identical(squares[i], times * distance * distance)
    spread.add(first[i] - second[i], times)
  }

  spread
}
