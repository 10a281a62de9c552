// The area's uncertainty, by DeLong, DeLong and Clarke-Pearson (Biometrics, 1988).
//
// The variance of the area comes from how far the cases' placements spread within each outcome.

part of cutoffs

// `low` and `high` are the ends of the confidence interval.
pub data Estimate { value: F64, standard_error: F64, low: F64, high: F64 }

// Returns the area with its standard error and its confidence interval, which stops at 0 and 1. The
// interval rests on a normal approximation, so it's too narrow for a few cases or an area near 1.
// This fails with `:too_few_cases` unless two cases of each outcome were seen, so a case counts
// once there whatever its sampling weight.
pub fn Sweep.estimate_area(self, confidence: Confidence = 0.95) -> Estimate fails Problem {
  spec seen_positives = @sample?.positives.size else @positives.size
  spec seen_negatives = @sample?.negatives.size else @negatives.size
  claim succeeds == (seen_positives >= 2 and seen_negatives >= 2)
  claim if fails problem {
    problem is :too_few_cases(p, n) and p == seen_positives and n == seen_negatives
  }

  claim if succeeds { identical(result.value, @area().value()) }
  claim if succeeds { result.has_interval(confidence, lowest: 0.0) }

  spec of_positives = squares_by_score(@rows[1..], true, @positives, @negatives)
  spec of_negatives = squares_by_score(@rows[1..], false, @positives, @negatives)
  claim if succeeds and @sample is none {
    identical(
      result.standard_error,
      error_of(of_positives, @positives.size, of_negatives, @negatives.size),
    )
  }

  claim if succeeds and @sample is some(sample) {
    identical(result.standard_error, sampling_error(sample, @positives, @negatives))
  }

  if @sample is some(sample) { return @estimate_from(sample, confidence) }

  totals = @rows[0].counts
  if totals.positives() < 2 or totals.negatives() < 2 {
    fail :too_few_cases(totals.misses, totals.correct_rejections)
  }

  area = @area()
  var positives = Spread.new(totals.misses, area.halves())
  var negatives = Spread.new(totals.correct_rejections, area.halves())
  proof placements_add_up(@positives, @negatives)
  for at in 1..@rows.size {
    invariant positives.size == @positives.size and positives.total == area.halves()
    invariant negatives.size == @negatives.size and negatives.total == area.halves()
    invariant identical(positives.squares, sum_of(of_positives[..at - 1]))
    invariant identical(negatives.squares, sum_of(of_negatives[..at - 1]))

    proof square_from_counts(@rows[at - 1], @rows[at], @positives, @negatives)
    tie = @tie_at(at)
    positives.add(@placement_at(at, true), F64(tie.positives))
    negatives.add(@placement_at(at, false), F64(tie.negatives))
  }

  Estimate.around(area.value(), standard_error(positives, negatives), confidence, lowest: 0.0)
}

// With sampling weights, cases that share a score can't be lumped, so this takes them one by one.
fn Sweep.estimate_from(self, sample: Sample, confidence: Confidence) -> Estimate fails Problem {
  proved require stands_for(sample.positives, @positives), stands_for(sample.negatives, @negatives)
  claim succeeds == (sample.positives.size >= 2 and sample.negatives.size >= 2)
  claim if fails problem {
    problem is :too_few_cases(p, n) and p == sample.positives.size and n == sample.negatives.size
  }

  claim if succeeds {
    identical(result.value, @area().value())
      and result.has_interval(confidence, lowest: 0.0)
      and identical(result.standard_error, sampling_error(sample, @positives, @negatives))
  }

  if sample.positives.size < 2 or sample.negatives.size < 2 {
    fail :too_few_cases(sample.positives.size, sample.negatives.size)
  }

  area = @area()
  of_positives = @placements(sample.positives.map(case => case.score), true)
  of_negatives = @placements(sample.negatives.map(case => case.score), false)
  prove weight_of(sample.positives) == @rows[0].counts.misses
  prove weight_of(sample.negatives) == @rows[0].counts.correct_rejections
  prove of_positives == placements_of(sample.positives, true, @positives, @negatives)
  prove of_negatives == placements_of(sample.negatives, false, @positives, @negatives)
  prove area.halves() == halves_between(@positives, @negatives)
  error = standard_error(
    Spread.weighted(of_positives, sample.positives, :sampling, area.halves()),
    Spread.weighted(of_negatives, sample.negatives, :sampling, area.halves()),
  )

  Estimate.around(area.value(), error, confidence, lowest: 0.0)
}

// `lowest` is the least that the true value can be. The most is always 1.
fn Estimate.around(
  value: F64,
  standard_error: F64,
  confidence: Confidence,
  lowest: F64,
) -> Estimate {
  margin = critical_value(confidence) * standard_error
  Estimate {
    value,
    standard_error,
    low: max(value - margin, lowest),
    high: min(value + margin, 1.0),
  }
}

// Whether the interval reaches the critical value's number of standard errors on each side, and
// stops at `lowest` and 1.
pub spec fn Estimate.has_interval(self, confidence: Confidence, lowest: F64) -> Bool {
  reach = critical_value(confidence) * @standard_error
  identical(@low, max(@value - reach, lowest)) and identical(@high, min(@value + reach, 1.0))
}

// How far the placements of one outcome's cases are from their mean, which is `total / size`. Both
// of those go by weight. `sampled` is the number of cases seen, if they have sampling weights.
type Spread { size: Size, total: Halves, squares: math.ExactSum, sampled: Size? = none }

fn Spread.new(size: Size, total: Halves) -> Spread {
  Spread { size, total, squares: math.ExactSum.new() }
}

// `values[i]` is the placement of `cases[i]`, or the difference of its two placements.
fn Spread.weighted(
  values: [Int],
  cases: [WeightedCase],
  kind: WeightKind,
  total: Halves,
) -> Spread {
  require values.size == cases.size
  proved require weight_of(cases) <= 1 << 56

  spec squares = weighted_squares(values, cases, kind, total)
  claim result.size == weight_of(cases) and identical(result.squares, sum_of(squares))
  claim if kind is :sampling { result.sampled == cases.size } else { result.sampled is none }

  var spread = Spread.new(cases.sum(case => case.weight), total)
  if kind is :sampling { spread.sampled = cases.size }
  for i, case in cases {
    invariant spread.size == weight_of(cases) and spread.total == total
    invariant identical(spread.squares, sum_of(squares[..i]))

    // Repeats vary independently. A sampled case moves its whole weight at once, so it's squared.
    weight = F64(case.weight)
    spread.add(values[i], if kind is :sampling { weight * weight } else { weight })
  }

  spread
}

fn Spread.add(edit self, placement: Int, times: F64) {
  // Scaling by `size` keeps the subtraction in whole numbers. So no digits cancel, and placements
  // that are all the same have a spread of exactly 0.
  deviation = F64(i128(placement) * @size - @total)
  @squares.add(times * deviation * deviation)
}

// Returns the variance of `total`. Without sampling weights, that's `size` times the placements'
// sample variance.
fn Spread.variance(self) -> F64 {
  sampled = @sampled else return @squares.value() / (F64(@size) * F64(@size - 1))
  F64(sampled) / F64(sampled - 1) * @squares.value() / (F64(@size) * F64(@size))
}

fn standard_error(positives: Spread, negatives: Spread) -> F64 {
  all_halves = 2.0 * F64(positives.size) * F64(negatives.size)
  (positives.variance() + negatives.variance()).sqrt() / all_halves
}
