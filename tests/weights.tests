import cutoffs { Area, Costs, Counts, Cutoff, Limits, Problem, Sweep, WeightKind }
import ./drawn { Level, SmallWeight, weighted_cases_of }
import ./examples { ct_ratings, dear_misses, six, trillion }
import ./model { WholeLimits }

fn sweep_six(weights: [Int], kind: WeightKind) -> Sweep {
  Sweep.weighted(six.scores, six.outcomes, weights, kind)
}

fn four(counts: Counts) -> [Int; 4] {
  [counts.hits, counts.misses, counts.false_alarms, counts.correct_rejections]
}

fn chosen(sweep: Sweep, limits: Limits = Limits {}) -> (Cutoff, i128)? {
  sweep.cheapest(dear_misses, limits).map(choice => (choice.cutoff, choice.cost))
}

test "weighing a thinned sample moves the cheapest cutoff" {
  expect chosen(Sweep.new(six.scores, six.outcomes)) == (:at_least(0.3), 2)

  sweep = sweep_six([1, 20, 1, 20, 1, 20], each(WeightKind.all))
  expect chosen(sweep) == (:at_least(0.9), 20)
  expect sweep.cheapest(dear_misses).map(choice => four(choice.counts)) == [1, 2, 0, 60]
  expect four(sweep.counts_at(:at_least(0.3))) == [3, 0, 40, 20]
  expect sweep.counts_at(:at_least(0.3)).precision() == 3.0 / 43.0
  expect sweep.area() == Area { ordered_pairs: 100, tied_pairs: 20, pairs: 180 }
}

test "a case counts as many times as its weight, and a pair as the product of its two" {
  sweep = sweep_six([2, 3, 1, 4, 3, 5], each(WeightKind.all))
  expect sweep.rows.map(row => (row.cutoff, four(row.counts))) == [
    (:above_all, [0, 6, 0, 12]),
    (:at_least(0.9), [2, 4, 0, 12]),
    (:at_least(0.8), [2, 4, 3, 9]),
    (:at_least(0.6), [3, 3, 7, 5]),
    (:at_least(0.3), [6, 0, 7, 5]),
    (:at_least(0.1), [6, 0, 12, 0]),
  ]

  expect sweep.area() == Area { ordered_pairs: 44, tied_pairs: 4, pairs: 72 }
  expect sweep.average_precision().to_fixed(6) == "0.614103"
}

test "costs and limits go by weight, and so does the number flagged" {
  sweep = sweep_six([2, 3, 1, 4, 3, 5], each(WeightKind.all))
  expect chosen(sweep) == (:at_least(0.3), 7)
  expect chosen(sweep, Limits { max_flagged: 10 }) == (:at_least(0.6), 37)
  expect chosen(sweep, Limits { max_flagged: 9 }) == (:at_least(0.9), 40)
  expect chosen(sweep, Limits { max_flagged: 9, min_recall: 0.5 }) is none
}

test "a case of weight 0 gives no cutoff, but still mustn't be NaN" {
  kind = each(WeightKind.all)
  weights = [1, 0, 1, 1, 0, 1]
  sweep = sweep_six(weights, kind)
  expect sweep.rows.map(row => row.cutoff)
    == [:above_all, :at_least(0.9), :at_least(0.6), :at_least(0.1)]
  expect sweep.area().value() == 0.875 and chosen(sweep) == (:at_least(0.6), 1)

  with_nan = [0.9, F64.nan(), 0.6, 0.6, 0.3, 0.1]
  expect Sweep.weighted(with_nan, six.outcomes, weights, kind) fails :score_is_nan(1)
}

test "Hanley and McNeil's ratings can be given as their tallies" {
  ratings: List<F64> = [1.0, 2.0, 3.0, 4.0, 5.0]
  outcomes = List.filled(5, true) + List.filled(5, false)
  sweep = Sweep.weighted(ratings + ratings, outcomes, [3, 2, 2, 11, 33, 33, 6, 6, 11, 2], :repeats)
  expect sweep.area() == Area { ordered_pairs: 2487, tied_pairs: 310, pairs: 2958 }

  area = sweep.estimate_area()
  expect area.value.to_fixed(6) == "0.893171" and area.standard_error.to_fixed(6) == "0.030724"
  expect area == Sweep.new(ct_ratings().scores, ct_ratings().outcomes).estimate_area()
}

test "the largest weights and costs stay exact" {
  outcomes = [true, true, false, false]
  sweep = Sweep.weighted([3.0, 2.0, 2.0, 1.0], outcomes, [trillion / 4; 4], each(WeightKind.all))
  unit: i128 = 100_000_000_000_000_000_000
  expect sweep.area()
    == Area { ordered_pairs: 1875 * unit, tied_pairs: 625 * unit, pairs: 2500 * unit }
  expect sweep.area().value().is_near(0.875, F64.epsilon())  // No float holds so many pairs.

  choice = sweep.cheapest(Costs { miss: Int.max_value(), false_alarm: Int.max_value() })
  expect choice?.cutoff == :at_least(3.0) and choice?.cost == 2305843009213693951750000000000
}

test "a sweep's answers are those of the cases written out" (
  all: List<(Level, Bool, SmallWeight)>,
  kind: WeightKind,
  miss: SmallWeight,
  false_alarm: SmallWeight,
  max_flagged: u8?,
) {
  (given, weights) = weighted_cases_of(all)
  cases = given.written_out(weights)
  expected = Sweep.new(cases.scores, cases.outcomes) catch problem {
    expect Sweep.weighted(given.scores, given.outcomes, weights, kind) fails e and e == problem
    return
  }

  sweep = Sweep.weighted(given.scores, given.outcomes, weights, kind)
  expect sweep.rows == expected.rows and sweep.area() == expected.area()
  expect sweep.roc_curve() == expected.roc_curve()
  expect sweep.precision_recall_curve() == expected.precision_recall_curve()
  expect sweep.average_precision() == expected.average_precision()

  costs = Costs { miss, false_alarm }
  limits = WholeLimits { max_flagged }.as_limits()
  expect sweep.cheapest(costs, limits) == expected.cheapest(costs, limits)
}

test "scaling every weight and the limit scales the counts and the cost, and keeps the choice" (
  weights: [SmallWeight; 4],
  max_flagged: SmallWeight,
) {
  factor = each(100, 40_000_000_000)
  given = [1, 2] + weights.map(weight => Int(weight))
  plain = sweep_six(given, :sampling)
  scaled = sweep_six(given.map(weight => weight * factor), :sampling)
  expect scaled.rows.map(row => copy four(row.counts)[..])
    == plain.rows.map(row => four(row.counts).map(count => count * factor))
  expect scaled.roc_curve() == plain.roc_curve()
  expect scaled.precision_recall_curve() == plain.precision_recall_curve()
  expect chosen(scaled, Limits { max_flagged: max_flagged * factor })
    == chosen(plain, Limits { max_flagged }).map(((cutoff, cost)) => (cutoff, cost * factor))
}

test "bad weights are refused" {
  kind = each(WeightKind.all)
  expect sweep_six([1; 5], kind) fails :weight_count_differs(5, 6)
  expect sweep_six([1; 7], kind) fails :weight_count_differs(7, 6)
  expect sweep_six([0, 1, -1, 1, -2, 1], kind) fails :weight_is_negative(2)
  expect sweep_six([0, 1, 0, 1, 0, 1], kind) fails :no_positives
  expect sweep_six([1, 0, 1, 0, 1, 0], kind) fails :no_negatives
  expect sweep_six([trillion, 1, 0, 0, 0, 0], kind) fails :total_weight_too_large
  expect sweep_six([Int.max_value(); 6], kind) fails :total_weight_too_large
  expect sweep_six([trillion - 1, 1, 0, 0, 0, 0], kind).area().pairs == trillion - 1
}

test "each problem is reported ahead of all the later ones" {
  kind = each(WeightKind.all)
  with_nan = [0.1, F64.nan()]
  most = Int.max_value()
  expect Sweep.weighted(with_nan, [false], [-1; 3], kind) fails :sizes_differ(2, 1)
  expect Sweep.weighted(with_nan, [false; 2], [-1; 3], kind) fails :weight_count_differs(3, 2)
  expect Sweep.weighted(with_nan, [false; 2], [-1; 2], kind) fails :score_is_nan(1)
  expect Sweep.weighted([0.1; 3], [false; 3], [most, most, -1], kind) fails :weight_is_negative(2)
  expect Sweep.weighted([0.1; 2], [false; 2], [most; 2], kind) fails :total_weight_too_large
  expect sweep_six([0; 6], kind) fails :no_positives
}

expect "{Problem.weight_count_differs(5, 6)}" == "the numbers of weights (5) and cases (6) differ"
expect "{Problem.weight_is_negative(2)}" == "the weight at index 2 is negative"
expect "{Problem.total_weight_too_large}" == "the weights add up to more than 1,000,000,000,000"
