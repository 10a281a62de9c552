// Runs every call on millions of shuffled cases whose answers are known in closed form.

import cutoffs { Area, Costs, EffectiveCases, Limits, Sweep }
import ./common { check, is_close, shuffled_cases }

const half = 5_000_000

fn main() {
  (scores, outcomes) = shuffled_cases(2 * half)

  sweep = Sweep.new(scores, outcomes)
  check("ROC curve", sweep.roc_curve().size == 2 * half + 1)
  check("precision-recall curve", sweep.precision_recall_curve().size == 2 * half)
  check("average precision", sweep.average_precision().is_near(0.5, 1e-5))

  // So many lookups would take hours if each went through the rows.
  for k in 0..half by 50 {
    check("counts", sweep.counts_at(:at_least(F64(2 * k) - 0.5)).hits == half - k)
  }

  area = Area { ordered_pairs: half * (half + 1) / 2, tied_pairs: 0, pairs: half * half }
  check("area", sweep.area() == area)
  check("area's value", sweep.area().value() == F64(half + 1) / F64(2 * half))
  variance = F64(half + 1) / F64(6 * half * half)
  check("standard error", is_close(sweep.estimate_area().standard_error, variance.sqrt()))
  check(
    "worth",
    sweep.effective_cases() == EffectiveCases { positives: F64(half), negatives: F64(half) },
  )

  choice = sweep.cheapest(Costs { miss: 3, false_alarm: 1 }, Limits { max_flagged: 1000 })
  check("choice", choice?.counts.flagged() == 999 and choice?.cost == 3 * (half - 500) + 499)

  // In thousandths, two places can only cut at every tenth score, and all of those are negative.
  fine = Sweep.new(scores.map(score => score / 1000.0), outcomes)
  tidy = fine.cheapest(Costs { miss: 3, false_alarm: 1 }, Limits { max_flagged: 1005 }, places: 2)
  check("tidy cutoff", tidy?.cutoff == :at_least(F64(2 * half - 1000) / 1000.0))
  check("tidy cutoff's cost", tidy?.cost == 3 * (half - 500) + 500)

  // This scorer gets one more pair wrong. Subtracting a covariance would lose the whole difference.
  nearly_alike = scores.map(score => if score == 1.0 { -1.0 } else { score })
  comparison = cutoffs.compare(scores, nearly_alike, outcomes)
  check("difference", is_close(comparison.difference.value, 1.0 / F64(half * half)))

  // A standard error of under 1e-13 isn't 0, so the test still has an answer.
  error = F64(2.0).sqrt() / F64(half * half)
  check("difference's standard error", is_close(comparison.difference.standard_error, error))
  check("z", comparison.z is some(z) and is_close(z, F64(0.5).sqrt()))
  check("p-value", comparison.p_value is some(p) and is_close(p, 0.4795001221869535))  // erfc(1/2)
}
