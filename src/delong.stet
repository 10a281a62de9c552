// The area's uncertainty, by DeLong, DeLong and Clarke-Pearson (Biometrics, 1988).
//
// The variance of the area comes from how far the cases' placements spread within each outcome.

part of cutoffs

// `low` and `high` are the ends of the confidence interval.
pub data Estimate { value: F64, standard_error: F64, low: F64, high: F64 }

// Returns the area with its standard error and its confidence interval, which stops at 0 and 1. The
// interval rests on a normal approximation, so it's too narrow for a few cases or an area near 1.
// This fails with `:too_few_cases` unless two cases of each outcome were seen, so a case counts
// once there whatever its sampling weight.
pub fn Sweep.estimate_area(self, confidence: Confidence = 0.95) -> Estimate fails Problem {
  spec seen_positives = @sample?.positives.size else @positives.size
  spec seen_negatives = @sample?.negatives.size else @negatives.size
  claim succeeds == (seen_positives >= 2 and seen_negatives >= 2)
  claim if fails problem {
    problem is :too_few_cases(p, n) and p == seen_positives and n == seen_negatives
  }

  claim if succeeds { identical(result.value, @area().value()) }
  claim if succeeds { result.has_interval(confidence, lowest: 0.0) }

  spec of_positives = squares_by_score(@rows[1..], true, @positives, @negatives)
  spec of_negatives = squares_by_score(@rows[1..], false, @positives, @negatives)
  claim if succeeds and @sample is none {
    identical(
      result.standard_error,
      error_of(of_positives, @positives.size, of_negatives, @negatives.size),
    )
  }

  claim if succeeds and @sample is some(sample) {
    identical(result.standard_error, sampling_error(sample, @positives, @negatives))
  }

  if @sample is some(sample) { return @estimate_from(sample, confidence) }

  totals = @rows[0].counts
  if totals.positives() < 2 or totals.negatives() < 2 {
    fail :too_few_cases(totals.misses, totals.correct_rejections)
  }

  area = @area()
  var positives = Spread.new(:repeats, totals.misses, totals.misses, area.halves())
  var negatives =
    Spread.new(:repeats, totals.correct_rejections, totals.correct_rejections, area.halves())
  proof placements_add_up(@positives, @negatives)
  for at in 1..@rows.size {
    invariant positives.weight == @positives.size and positives.total == area.halves()
    invariant negatives.weight == @negatives.size and negatives.total == area.halves()
    invariant identical(positives.squares, sum_of(of_positives[..at - 1]))
    invariant identical(negatives.squares, sum_of(of_negatives[..at - 1]))

    proof square_from_counts(@rows[at - 1], @rows[at], @positives, @negatives)
    tie = @tie_at(at)
    positives.add(@placement_at(at, true), tie.positives)
    negatives.add(@placement_at(at, false), tie.negatives)
  }

  Estimate.around(area.value(), standard_error(positives, negatives), confidence, lowest: 0.0)
}

// With sampling weights, cases that share a score can't be lumped, so this takes them one by one.
fn Sweep.estimate_from(self, sample: Sample, confidence: Confidence) -> Estimate fails Problem {
  proved require stands_for(sample.positives, @positives), stands_for(sample.negatives, @negatives)
  claim succeeds == (sample.positives.size >= 2 and sample.negatives.size >= 2)
  claim if fails problem {
    problem is :too_few_cases(p, n) and p == sample.positives.size and n == sample.negatives.size
  }

  claim if succeeds {
    identical(result.value, @area().value())
      and result.has_interval(confidence, lowest: 0.0)
      and identical(result.standard_error, sampling_error(sample, @positives, @negatives))
  }

  if sample.positives.size < 2 or sample.negatives.size < 2 {
    fail :too_few_cases(sample.positives.size, sample.negatives.size)
  }

  area = @area()
  of_positives = @placements(sample.positives.map(case => case.score), true)
  of_negatives = @placements(sample.negatives.map(case => case.score), false)
  prove weight_of(sample.positives) == @rows[0].counts.misses
  prove weight_of(sample.negatives) == @rows[0].counts.correct_rejections
  prove of_positives == placements_of(sample.positives, true, @positives, @negatives)
  prove of_negatives == placements_of(sample.negatives, false, @positives, @negatives)
  prove area.halves() == halves_between(@positives, @negatives)
  error = standard_error(
    Spread.weighted(of_positives, sample.positives, :sampling, area.halves()),
    Spread.weighted(of_negatives, sample.negatives, :sampling, area.halves()),
  )

  Estimate.around(area.value(), error, confidence, lowest: 0.0)
}

// `lowest` is the least that the true value can be. The most is always 1.
fn Estimate.around(
  value: F64,
  standard_error: F64,
  confidence: Confidence,
  lowest: F64,
) -> Estimate {
  margin = critical_value(confidence) * standard_error
  Estimate {
    value,
    standard_error,
    low: max(value - margin, lowest),
    high: min(value + margin, 1.0),
  }
}

// Whether the interval reaches the critical value's number of standard errors on each side, and
// stops at `lowest` and 1.
pub spec fn Estimate.has_interval(self, confidence: Confidence, lowest: F64) -> Bool {
  reach = critical_value(confidence) * @standard_error
  identical(@low, max(@value - reach, lowest)) and identical(@high, min(@value + reach, 1.0))
}
