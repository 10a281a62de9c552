// What claims need in order to describe a float that's worked out from counts.

part of cutoffs

// A proof's integers have no limit, but only those that code can hold have a float.
pub spec fn float_of(n: Int) -> F64 {
  if -(1 << 126) <= n <= 1 << 126 { F64(n) } else { F64.nan() }
}

// The terms added up with no rounding. That `math.ExactSum` does so isn't proved here.
pub spec fn sum_of(terms: [F64]) -> math.ExactSum {
  last = terms.last() else return math.ExactSum.new()
  plus(sum_of(terms[..terms.size - 1]), last)
}

// A claim can't call `add` itself, since that edits its sum.
fn plus(sum: math.ExactSum, term: F64) -> math.ExactSum {
  var next = copy sum
  next.add(term)
  next
}
