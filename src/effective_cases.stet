// How many cases each outcome is really worth, which is Kish's effective sample size.

part of cutoffs

pub data EffectiveCases { positives: F64, negatives: F64 }

// Returns how many cases each outcome is worth. Intervals and p-values are no better than those of
// so many cases. With sampling weights, it's the square of the outcome's total weight over the sum
// of its weights' squares, and takes O(n) time. Otherwise it's how many cases were seen.
//
// The scores play no part, so for a comparison, ask either scorer's sweep.
pub fn Sweep.effective_cases(self) -> EffectiveCases {
  if @sample is some(sample) {
    return EffectiveCases { positives: worth(sample.positives), negatives: worth(sample.negatives) }
  }

  totals = @rows[0].counts
  EffectiveCases { positives: F64(totals.positives()), negatives: F64(totals.negatives()) }
}

fn worth(cases: [WeightedCase]) -> F64 {
  total = i128(cases.sum(case => case.weight))
  squares = cases.sum(case => i128(case.weight) * case.weight)

  // A float can't hold these squares exactly, so the whole cases are divided out first. Rounding
  // then can't move a whole answer, or lift one above the number of cases.
  F64(total * total / squares) + F64(total * total % squares) / F64(squares)
}
