// Works out a standard error from how far each outcome's cases spread. The formulas that the claims
// hold it to are in variance_spec.stet and weighted_variance_spec.stet.

part of cutoffs

// How far the placements of one outcome's cases are from their mean, which is `total / size`. Both
// of those go by weight. `sampled` is the number of cases seen, if they have sampling weights.
type Spread { size: Size, total: Halves, squares: math.ExactSum, sampled: Size? = none }

fn Spread.new(size: Size, total: Halves) -> Spread {
  Spread { size, total, squares: math.ExactSum.new() }
}

// `values[i]` is the placement of `cases[i]`, or the difference of its two placements.
fn Spread.weighted(
  values: [Int],
  cases: [WeightedCase],
  kind: WeightKind,
  total: Halves,
) -> Spread {
  require values.size == cases.size
  proved require weight_of(cases) <= 1 << 56

  spec squares = weighted_squares(values, cases, kind, total)
  claim result.size == weight_of(cases) and identical(result.squares, sum_of(squares))
  claim if kind is :sampling { result.sampled == cases.size } else { result.sampled is none }

  var spread = Spread.new(cases.sum(case => case.weight), total)
  if kind is :sampling { spread.sampled = cases.size }
  for i, case in cases {
    invariant spread.size == weight_of(cases) and spread.total == total
    invariant identical(spread.squares, sum_of(squares[..i]))

    // Repeats vary independently. A sampled case moves its whole weight at once, so it's squared.
    weight = F64(case.weight)
    spread.add(values[i], if kind is :sampling { weight * weight } else { weight })
  }

  spread
}

fn Spread.add(edit self, placement: Int, times: F64) {
  // Scaling by `size` keeps the subtraction in whole numbers. So no digits cancel, and placements
  // that are all the same have a spread of exactly 0.
  deviation = F64(i128(placement) * @size - @total)
  @squares.add(times * deviation * deviation)
}

// Returns the variance of `total`. Without sampling weights, that's `size` times the placements'
// sample variance.
fn Spread.variance(self) -> F64 {
  sampled = @sampled else return @squares.value() / (F64(@size) * F64(@size - 1))
  F64(sampled) / F64(sampled - 1) * @squares.value() / (F64(@size) * F64(@size))
}

fn standard_error(positives: Spread, negatives: Spread) -> F64 {
  all_halves = 2.0 * F64(positives.size) * F64(negatives.size)
  (positives.variance() + negatives.variance()).sqrt() / all_halves
}
