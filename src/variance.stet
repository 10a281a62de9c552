// Works out a standard error from how far each outcome's cases spread. The formulas that the claims
// hold it to are in variance_spec.stet and weighted_variance_spec.stet.

part of cutoffs

// How far one outcome's values are from their mean, which is `total / weight`. A case's value is
// its placement, or in a comparison the difference of its two placements.
type Spread {
  kind: WeightKind,  // Cases without weights are repeats that each weigh 1.
  cases: Size,       // How many there are, which only matters for sampling weights.
  weight: Size,      // What they weigh together.
  total: Halves,     // The sum of their values, each times its weight.
  squares: math.ExactSum,
}

fn Spread.new(kind: WeightKind, cases: Size, weight: Size, total: Halves) -> Spread {
  Spread { kind, cases, weight, total, squares: math.ExactSum.new() }
}

// `placements[i]` belongs to `cases[i]`, whose weight is a sampling weight.
fn Spread.sampled(placements: [Int], cases: [WeightedCase], total: Halves) -> Spread {
  require placements.size == cases.size
  proved require weight_of(cases) <= 1 << 56

  spec squares = weighted_squares(placements, cases, :sampling, total)
  claim result.kind is :sampling and result.cases == cases.size
  claim result.weight == weight_of(cases) and identical(result.squares, sum_of(squares))

  var spread = Spread.new(:sampling, cases.size, cases.sum(case => case.weight), total)
  for i, case in cases {
    invariant identical(spread.squares, sum_of(squares[..i]))

    spread.add(placements[i], times_counted(case.weight, :sampling))
  }

  spread
}

// Adds a value's squared distance from the mean, which counts this many times.
fn Spread.add(edit self, value: Int, times: F64) {
  // Scaling by the whole weight keeps the subtraction in whole numbers. So no digits cancel, and
  // values that are all the same have a spread of exactly 0.
  deviation = F64(i128(value) * @weight - @total)
  @squares.add(times * deviation * deviation)
}

// Returns how many times a case of this weight counts in a spread. Repeats vary independently. A
// sampled case moves its whole weight at once, so that's squared.
fn times_counted(weight: Int, kind: WeightKind) -> F64 {
  match kind {
    :repeats => F64(weight)
    :sampling => F64(weight) * F64(weight)
  }
}

// Returns the variance of `total`. For repeats, that's `weight` times the values' sample variance.
fn Spread.variance(self) -> F64 {
  squares = @squares.value()
  match @kind {
    :repeats => squares / (F64(@weight) * F64(@weight - 1))
    :sampling => F64(@cases) / F64(@cases - 1) * squares / (F64(@weight) * F64(@weight))
  }
}

fn standard_error(positives: Spread, negatives: Spread) -> F64 {
  all_halves = 2.0 * F64(positives.weight) * F64(negatives.weight)
  (positives.variance() + negatives.variance()).sqrt() / all_halves
}
