// The area's uncertainty, by DeLong, DeLong and Clarke-Pearson (Biometrics, 1988).
//
// The variance of the area comes from how far the cases' placements spread within each outcome.

part of cutoffs

// `low` and `high` are the ends of the confidence interval.
pub data Estimate { value: F64, standard_error: F64, low: F64, high: F64 }

// Returns the area with its standard error and its confidence interval, which stops at 0 and 1. The
// interval rests on a normal approximation, so it's too narrow for a few cases or an area near 1.
// This fails with `:too_few_cases` unless two cases of each outcome were seen, so a case counts
// once there whatever its sampling weight.
pub fn Sweep.estimate_area(self, confidence: Confidence = 0.95) -> Estimate fails Problem {
  spec seen_positives = @sample?.positives.size else @positives.size
  spec seen_negatives = @sample?.negatives.size else @negatives.size
  claim succeeds == (seen_positives >= 2 and seen_negatives >= 2)
  claim if fails problem {
    problem is :too_few_cases(p, n) and p == seen_positives and n == seen_negatives
  }

  claim if succeeds { identical(result.value, @area().value()) }
  claim if succeeds { result.has_interval(confidence, lowest: 0.0) }
  claim if succeeds and @sample is none {
    identical(result.standard_error, repeats_error(@rows, @positives, @negatives))
  }

  claim if succeeds and @sample is some(sample) {
    identical(result.standard_error, sampling_error(sample, @positives, @negatives))
  }

  seen = @cases_seen()
  if seen.positives < 2 or seen.negatives < 2 {
    fail :too_few_cases(seen.positives, seen.negatives)
  }

  area = @area()
  error = match @sample {
    none => @error_from_rows(area.halves())
    some(sample) => @error_from_sample(sample, area.halves())
  }

  Estimate.around(area.value(), error, confidence, lowest: 0.0)
}

// Counts the cases that were really seen. That's every repeat, but each sampled case only once.
fn Sweep.cases_seen(self) -> Tally {
  sample = @sample else return @totals()
  Tally { positives: sample.positives.size, negatives: sample.negatives.size }
}

// Returns the area's standard error if there are no weights, or they're repeats. Cases that share a
// score are then alike, so they're taken a row at a time. `halves` is the area in halves.
fn Sweep.error_from_rows(self, halves: Halves) -> F64 {
  proved require halves == halves_between(@positives, @negatives)
  claim identical(result, repeats_error(@rows, @positives, @negatives))

  spec of_positives = squares_by_score(@rows[1..], true, @positives, @negatives)
  spec of_negatives = squares_by_score(@rows[1..], false, @positives, @negatives)
  totals = @totals()
  var positives = Spread.new(:repeats, totals.positives, totals.positives, halves)
  var negatives = Spread.new(:repeats, totals.negatives, totals.negatives, halves)
  for at in 1..@rows.size {
    invariant identical(positives.squares, sum_of(of_positives[..at - 1]))
    invariant identical(negatives.squares, sum_of(of_negatives[..at - 1]))

    proof square_from_counts(@rows[at - 1], @rows[at], @positives, @negatives)
    tie = @tie_at(at)
    positives.add(@placement_at(at, true), F64(tie.positives))
    negatives.add(@placement_at(at, false), F64(tie.negatives))
  }

  standard_error(positives, negatives)
}

// Returns the area's standard error under sampling weights. Each weight is squared, so cases that
// share a score can't be lumped, and are taken one by one.
fn Sweep.error_from_sample(self, sample: Sample, halves: Halves) -> F64 {
  proved require stands_for(sample.positives, @positives), stands_for(sample.negatives, @negatives)
  proved require halves == halves_between(@positives, @negatives)
  claim identical(result, sampling_error(sample, @positives, @negatives))

  of_positives = @placements(sample.positives.map(case => case.score), true)
  of_negatives = @placements(sample.negatives.map(case => case.score), false)

  // Each outcome weighs what the rows say, so its total fits in a Size.
  prove weight_of(sample.positives) == @totals().positives
    and weight_of(sample.negatives) == @totals().negatives
  prove of_positives == placements_of(sample.positives, true, @positives, @negatives)
  prove of_negatives == placements_of(sample.negatives, false, @positives, @negatives)
  standard_error(
    Spread.sampled(of_positives, sample.positives, halves),
    Spread.sampled(of_negatives, sample.negatives, halves),
  )
}

// `lowest` is the least that the true value can be. The most is always 1.
fn Estimate.around(
  value: F64,
  standard_error: F64,
  confidence: Confidence,
  lowest: F64,
) -> Estimate {
  margin = critical_value(confidence) * standard_error
  Estimate {
    value,
    standard_error,
    low: max(value - margin, lowest),
    high: min(value + margin, 1.0),
  }
}

// Whether the interval reaches the critical value's number of standard errors on each side, and
// stops at `lowest` and 1.
pub spec fn Estimate.has_interval(self, confidence: Confidence, lowest: F64) -> Bool {
  reach = critical_value(confidence) * @standard_error
  identical(@low, max(@value - reach, lowest)) and identical(@high, min(@value + reach, 1.0))
}
