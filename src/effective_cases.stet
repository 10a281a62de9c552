// How many cases each outcome is really worth, which is Kish's effective sample size.

part of cutoffs

pub data EffectiveCases { positives: F64, negatives: F64 }

// Returns how many cases each outcome is worth. Intervals and p-values are no better than those of
// so many cases. With sampling weights, it's the square of the outcome's total weight over the sum
// of its weights' squares, and takes O(n) time. Otherwise it's how many cases were seen.
//
// The scores play no part, so for a comparison, ask either scorer's sweep.
pub fn Sweep.effective_cases(self) -> EffectiveCases {
  claim if @sample is none {
    result.positives == F64(@positives.size) and result.negatives == F64(@negatives.size)
  }

  claim if @sample is some(sample) {
    is_worth(result.positives, sample.positives) and is_worth(result.negatives, sample.negatives)
  }

  if @sample is some(sample) {
    return EffectiveCases { positives: worth(sample.positives), negatives: worth(sample.negatives) }
  }

  totals = @totals()
  EffectiveCases { positives: F64(totals.positives), negatives: F64(totals.negatives) }
}

fn worth(cases: [WeightedCase]) -> F64 {
  proved require 0 < weight_of(cases) <= 1 << 56
  claim is_worth(result, cases)

  proof worth_is_bounded(cases)
  total = i128(cases.sum(case => case.weight))
  squares = cases.sum(case => i128(case.weight) * case.weight)

  // A float can't hold these squares exactly, so the whole cases are divided out first. Rounding
  // then can't move a whole answer, or lift one above the number of cases.
  F64(total * total / squares) + F64(total * total % squares) / F64(squares)
}

// Whether the number is the whole part of total² / squares, plus what's left over as a float.
pub spec fn is_worth(number: F64, cases: [WeightedCase]) -> Bool {
  square = weight_of(cases) * weight_of(cases)
  squares = squared_weights(cases)
  squares > 0
    and identical(
      number,
      float_of(square / squares) + float_of(square % squares) / float_of(squares),
    )
}

pub spec fn squared_weights(cases: [WeightedCase]) -> Int {
  cases.sum(case => case.weight * case.weight)
}

// As an exact fraction, the worth is from 1 to the number of cases, and equal weights reach that.
// The prover doesn't follow a conversion from 128 bits, so the same is only tested of the float.
proof fn worth_is_bounded(cases: [WeightedCase]) {
  spec square = weight_of(cases) * weight_of(cases)
  spec squares = squared_weights(cases)
  claim cases.size <= squares <= square <= cases.size * squares
  claim if every case in cases { case.weight == cases[0].weight } { square == cases.size * squares }

  last = cases.last() else return
  rest = cases[..cases.size - 1]
  worth_is_bounded(rest)
  squared_distances(rest, last.weight)
}

// The squares of the weights' distances from any number add up to 0 or more.
proof fn squared_distances(cases: [WeightedCase], from: Int) {
  spec distances = squared_weights(cases) - 2 * from * weight_of(cases) + cases.size * from * from
  claim distances >= 0
  claim if every case in cases { case.weight == from } { distances == 0 }

  last = cases.last() else return
  squared_distances(cases[..cases.size - 1], from)
  prove (last.weight - from) * (last.weight - from) >= 0
}
