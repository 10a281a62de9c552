// Runs the weighted calls on millions of shuffled cases, whose weights add up to the most allowed.

import cutoffs { Area, Costs, Limits, Sweep, WeightKind }
import ./common { check, is_close, shuffled_cases }

const half = 2_000_000
const positive_weight = 100_000
const negative_weight = 400_000

fn main() {
  (scores, outcomes) = shuffled_cases(2 * half)
  weights = outcomes.map(outcome => if outcome { positive_weight } else { negative_weight })
  for kind in WeightKind.all {
    check_sweep(Sweep.weighted(scores, outcomes, weights, kind), kind)

    // This scorer gets one more pair of the given cases wrong.
    nearly_alike = scores.map(score => if score == 1.0 { -1.0 } else { score })
    difference = cutoffs.compare_weighted(scores, nearly_alike, outcomes, weights, kind).difference
    error = (F64(half - 1) * shrinkage(kind)).sqrt() / F64(half * half)
    check("{kind}: difference", is_close(difference.value, 1.0 / F64(half * half)))
    check("{kind}: difference's standard error", is_close(difference.standard_error, error))
  }
}

fn check_sweep(sweep: Sweep, kind: WeightKind) {
  totals = sweep.rows[0].counts
  check("{kind}: total", totals.positives() + totals.negatives() == cutoffs.max_total_weight)
  check("{kind}: ROC curve", sweep.roc_curve().size == 2 * half + 1)
  check("{kind}: average precision", sweep.average_precision().is_near(0.2, 1e-5))

  pair = i128(positive_weight) * negative_weight
  ordered_pairs = pair * (half * (half + 1) / 2)
  area = Area { ordered_pairs, tied_pairs: 0, pairs: pair * half * half }
  check("{kind}: area", sweep.area() == area)
  variance = F64(half * half - 1) / F64(12 * half * half) * shrinkage(kind)
  check("{kind}: standard error", is_close(sweep.estimate_area().standard_error, variance.sqrt()))
  worth = sweep.effective_cases()
  check("{kind}: positives' worth", worth.positives == F64(seen(positive_weight, kind)))
  check("{kind}: negatives' worth", worth.negatives == F64(seen(negative_weight, kind)))

  // There's room for 1,000 positive cases, and the 999 negative ones between them.
  limits = Limits { max_flagged: 1000 * (positive_weight + negative_weight) }
  choice = sweep.cheapest(Costs { miss: 5, false_alarm: 1 }, limits)
  cost = 5 * (half - 1000) * positive_weight + 999 * negative_weight
  check("{kind}: choice", choice?.cost == cost)

  // The scores are whole, so they all have few enough places.
  tidy = sweep.cheapest(Costs { miss: 5, false_alarm: 1 }, limits, places: 9)
  check("{kind}: choice with places", tidy == choice)
}

// How many cases were seen of the outcome whose cases have this weight.
fn seen(weight: Int, kind: WeightKind) -> Int {
  if kind is :repeats { half * weight } else { half }
}

// Both outcomes spread alike here, and each one's spread is divided by its cases seen, less one.
fn shrinkage(kind: WeightKind) -> F64 {
  match kind {
    :repeats => 1.0 / F64(half * positive_weight - 1) + 1.0 / F64(half * negative_weight - 1)
    :sampling => 2.0 / F64(half - 1)
  }
}
