import cutoffs { Sweep, WeightKind }
import ./drawn { Heavy, Level, SmallWeight, weighted_cases_of }
import ./examples { fine_scores, six, trillion }
import ./model

fn worth(sweep: Sweep) -> (F64, F64) {
  cases = sweep.effective_cases()
  (cases.positives, cases.negatives)
}

// Sweeps tied cases that have these weights.
fn sweep_of(positives: [Int], negatives: [Int], kind: WeightKind = :sampling) -> Sweep {
  weights = positives + negatives
  outcomes = List.filled_by(weights.size, i => i < positives.size)
  Sweep.weighted(weights.map(_ => 0.5), outcomes, weights, kind)
}

test "an outcome is worth the cases that were seen, if they weigh the same" {
  weights = [1, 20, 1, 20, 1, 20]
  expect worth(Sweep.new(fine_scores, six.outcomes)) == (3.0, 3.0)
  expect worth(Sweep.weighted(fine_scores, six.outcomes, weights, :sampling)) == (3.0, 3.0)
  expect worth(Sweep.weighted(fine_scores, six.outcomes, weights, :repeats)) == (3.0, 60.0)
}

test "one heavy case makes its outcome worth about one, and the estimate doesn't go by that" {
  sweep = Sweep.weighted(
    [0.9, 0.8, 0.7, 0.6, 0.95, 0.75, 0.1],
    [true, true, true, true, false, false, false],
    [1, 1, 1, 1, 1, 1, 1000],
    :sampling,
  )

  expect worth(sweep) == (4.0, 1_004_004.0 / 1_000_002.0)
  area = sweep.estimate_area()
  expect area.value.to_fixed(4) == "0.9985" and area.standard_error.to_fixed(4) == "0.0023"
}

test "a thousand cases can be worth five" {
  sweep = sweep_of(List.filled(400, 1), List.filled(1000, 1) + [1000, 1000, 1000])
  expect worth(sweep) == (400.0, 16_000_000.0 / 3_001_000.0)
}

test "cases that are too few for an interval still have a worth" {
  factor = each(1, 100)
  sweep = sweep_of([factor, 0, 3 * factor], [7])
  expect worth(sweep) == (1.6, 1.0)
  expect sweep.estimate_area() fails :too_few_cases(2, 1)
  expect worth(Sweep.new([2.0, 1.0], [true, false])) == (1.0, 1.0)
}

test "the largest weights have their exact worth" {
  expect worth(sweep_of([1], [333_333_333_333; 3])) == (1.0, 3.0)
  expect worth(sweep_of([1], [333_333_333_333; 3], :repeats)) == (1.0, 999_999_999_999.0)
  expect worth(sweep_of([trillion - 1], [1])) == (1.0, 1.0)
}

// Plainly dividing the two squares as floats gets many of these wrong.
test "large weights that are equal are worth just their number, and nearly equal ones no more" {
  count = each(1..40)
  for less in 1..50 {
    weight = trillion / count - less
    expect worth(sweep_of([1], List.filled(count, weight))).1 == F64(count)
    expect worth(sweep_of(List.filled(count - 1, weight) + [weight - 1], [1])).0 <= F64(count)
  }
}

test "the worth is what its rule gives, whatever the scores are" (
  others: List<(Level, Bool, SmallWeight)>,
  positive: Level,
  negative: Level,
) {
  (cases, weights) = weighted_cases_of(others + [(positive, true, 2), (negative, false, 3)])
  plain = worth(Sweep.new(cases.scores, cases.outcomes))
  repeats = worth(Sweep.weighted(cases.scores, cases.outcomes, weights, :repeats))
  sampled = worth(Sweep.weighted(cases.scores, cases.outcomes, weights, :sampling))
  for (outcome, of_plain, of_repeats, of_sampled) in [
    (true, plain.0, repeats.0, sampled.0),
    (false, plain.1, repeats.1, sampled.1),
  ] {
    own = cases.weights_with(outcome, weights)
    expect of_plain == F64(own.size) and of_repeats == F64(own.sum())
    expect of_sampled.is_near(model.worth(own), of_sampled * 1e-15)
  }
}

test "any sampling weights are worth from 1 to their number, and the same once they're scaled" (
  first: Heavy,
  others: List<Heavy?>,
  heavy: Heavy,
) {
  weights = [first.weight()] + others.first_items(18).map(other => other?.weight() else 0)
  factor = min(heavy.weight(), (trillion - 1) / weights.sum())
  given = worth(sweep_of(weights, [1])).0
  expect 1.0 <= given <= F64(weights.count(weight => weight > 0))
  expect given.is_near(model.worth(weights), given * 1e-14)
  expect worth(sweep_of(weights.map(weight => weight * factor), [1])).0
    .is_near(given, given * 1e-15)
}
