import cutoffs { Comparison, Estimate, Sweep, WeightKind, compare, compare_weighted }
import ./drawn { Heavy, HeavyTrial, Level, LightTrial, SmallWeight, Trial, weighted_cases_of }
import ./examples { six, trillion }
import ./model { sampling_variance }

fn estimate(scores: [F64], outcomes: [Bool], weights: [Int], kind: WeightKind) -> Estimate {
  Sweep.weighted(scores, outcomes, weights, kind).estimate_area()
}

fn error_of_six(weights: [Int], kind: WeightKind) -> Text {
  estimate(six.scores, six.outcomes, weights, kind).standard_error.to_fixed(6)
}

test "sampling weights leave more uncertainty than repeats" {
  expect error_of_six([1, 20, 1, 20, 1, 20], :sampling) == "0.283279"
  expect error_of_six([1, 20, 1, 20, 1, 20], :repeats) == "0.203675"
  expect error_of_six([2, 3, 1, 4, 3, 5], :sampling) == "0.302196"
  expect error_of_six([2, 3, 1, 4, 3, 5], :repeats) == "0.149306"
}

test "a case of weight 0 wasn't seen" {
  expect error_of_six([1, 0, 1, 1, 0, 1], :sampling) == "0.176777"
}

test "two cases of each outcome have to have been seen" {
  expect estimate([2.0, 1.0], [true, false], [5, 7], :repeats)
    == Estimate { value: 1.0, standard_error: 0.0, low: 1.0, high: 1.0 }

  sampled = Sweep.weighted([2.0, 1.0], [true, false], [5, 7], :sampling)
  expect sampled.area().value() == 1.0
  expect sampled.estimate_area() fails :too_few_cases(1, 1)

  expect error_of_six([1, 4, 0, 5, 0, 0], :repeats) fails :too_few_cases(1, 9)
  expect error_of_six([1, 4, 0, 5, 0, 0], :sampling) fails :too_few_cases(1, 2)
  expect error_of_six([4, 0, 5, 1, 6, 0], :repeats) fails :too_few_cases(15, 1)
  expect error_of_six([4, 0, 5, 1, 6, 0], :sampling) fails :too_few_cases(3, 1)
}

test "the largest weights have their standard errors" {
  scores = [3.0, 2.0, 2.0, 1.0]
  outcomes = [true, true, false, false]
  weights = [trillion / 4; 4]
  expect estimate(scores, outcomes, weights, :sampling).standard_error.to_fixed(6) == "0.176777"
  expect estimate(scores, outcomes, weights, :repeats).standard_error.is_near(2.5e-7, 1e-18)
}

test "no weights give a perfect or a constant scorer any spread" (
  draw: HeavyTrial,
  kind: WeightKind,
) {
  Trial { first, weights, .. } = draw.trial()
  expect estimate(first.outcomes.map(outcome => F64(Int(outcome))), first.outcomes, weights, kind)
    == Estimate { value: 1.0, standard_error: 0.0, low: 1.0, high: 1.0 }
  expect estimate(first.scores.map(_ => 0.1), first.outcomes, weights, kind)
    == Estimate { value: 0.5, standard_error: 0.0, low: 0.5, high: 0.5 }
}

test "a sample's standard error is what its formula gives" (draw: HeavyTrial) {
  Trial { first, weights, .. } = draw.trial()
  area = estimate(first.scores, first.outcomes, weights, :sampling)
  margin = 1.9599639845400536 * area.standard_error
  expect area.standard_error.is_near(sampling_variance(first, none, weights).sqrt(), 1e-14)
  expect area.low.is_near(max(area.value - margin, 0.0), 1e-14)
  expect area.high.is_near(min(area.value + margin, 1.0), 1e-14)
  expect 0.0 <= area.low <= area.value <= area.high <= 1.0
}

test "repeats have the estimate of the cases written out" (all: List<(Level, Bool, SmallWeight)>) {
  (given, weights) = weighted_cases_of(all)
  cases = given.written_out(weights)
  expected = Sweep.new(cases.scores, cases.outcomes).estimate_area() catch problem {
    expect estimate(given.scores, given.outcomes, weights, :repeats) fails e and e == problem
    return
  }

  expect estimate(given.scores, given.outcomes, weights, :repeats) == expected
}

const rival: List<F64> = [5.0, 1.0, 4.0, 3.0, 2.0, 0.0]

fn compare_six(weights: [Int], kind: WeightKind) -> Comparison {
  compare_weighted(six.scores, rival, six.outcomes, weights, kind)
}

fn Trial.compare(self, kind: WeightKind) -> Comparison {
  compare_weighted(@first.scores, @second.scores, @first.outcomes, @weights, kind, 0.9)
}

test "thinning one outcome evenly leaves the p-value as it is without weights" {
  weights = [1, 20, 1, 20, 1, 20]
  expect compare(six.scores, rival, six.outcomes).p_value?.to_fixed(6) == "0.263552"
  expect compare_six(weights, :sampling).p_value?.to_fixed(6) == "0.263552"
  expect compare_six(weights, :repeats).p_value?.to_fixed(6) == "0.066802"
}

test "the kind changes a comparison's uncertainty, and not its areas" {
  (kind, errors, p_value) = each(
    (WeightKind.sampling, "0.302196 0.211093 0.205732", "0.344591"),
    (WeightKind.repeats, "0.149306 0.102986 0.106535", "0.067974"),
  )

  comparison = compare_six([2, 3, 1, 4, 3, 5], kind)
  estimates = [comparison.first, comparison.second, comparison.difference]
  expect estimates.map(area => area.value.to_fixed(6)) == ["0.638889", "0.833333", "-0.194444"]
  expect estimates.map(area => area.standard_error.to_fixed(6)).join(" ") == errors
  expect comparison.p_value?.to_fixed(6) == p_value
}

test "a weighted comparison's intervals are at 0.95 unless a confidence is given" {
  (kind, low, high) = each(
    (WeightKind.sampling, "-0.597672", "0.208783"),
    (WeightKind.repeats, "-0.403248", "0.014359"),
  )

  weights = [2, 3, 1, 4, 3, 5]
  comparison = compare_six(weights, kind)
  expect comparison == compare_weighted(six.scores, rival, six.outcomes, weights, kind, 0.95)

  difference = comparison.difference
  expect difference.value.to_fixed(6) == "-0.194444"
  expect difference.low.to_fixed(6) == low and difference.high.to_fixed(6) == high
}

test "a p-value that's too small for a float is 0, and isn't missing" {
  repeats = compare_six([10_000; 6], :repeats)
  expect repeats.z?.to_fixed(2) == "-136.93" and repeats.p_value == 0.0
  expect compare_six([10_000; 6], :sampling).p_value?.to_fixed(6) == "0.263552"
}

test "a weighted comparison checks the weights, and the first scorer before the second" {
  kind = each(WeightKind.all)
  with_nan = [5.0, F64.nan(), 4.0, 3.0, 2.0, 0.0]
  expect compare_six([1; 5], kind) fails :weight_count_differs(5, 6)
  expect compare_six([Int.max_value(); 6], kind) fails :total_weight_too_large
  expect compare_six([0, 1, 0, 1, 0, 1], kind) fails :no_positives
  expect compare_six([5, 7, 0, 0, 0, 0], :sampling) fails :too_few_cases(1, 1)
  expect compare_six([5, 7, 0, 0, 0, 0], :repeats).z == 0.0
  expect compare_weighted(rival, rival[..5], six.outcomes, [1; 6], kind) fails :sizes_differ(5, 6)
  expect compare_weighted(
    rival,
    with_nan,
    six.outcomes,
    [1, 0, 1, 1, 1, 1],
    kind,
  ) fails :score_is_nan(1)

  negative = [1, 1, -1, 1, 1, 1]
  expect compare_weighted(with_nan, rival, six.outcomes, negative, kind) fails :score_is_nan(1)
  expect compare_weighted(rival, with_nan, six.outcomes, negative, kind) fails :weight_is_negative(
    2
  )
}

test "no weights turn a difference with no spread into a p-value" (
  draw: HeavyTrial,
  kind: WeightKind,
) {
  Trial { first, weights, .. } = draw.trial()
  perfect = first.outcomes.map(outcome => F64(Int(outcome)))
  lead = compare_weighted(perfect, perfect.map(_ => 0.1), first.outcomes, weights, kind)
  expect lead.difference == Estimate { value: 0.5, standard_error: 0.0, low: 0.5, high: 0.5 }
  expect lead.z is none and lead.p_value is none

  tie = Trial { first, second: first, weights }.compare(kind)
  expect tie.difference.standard_error == 0.0 and tie.z == 0.0 and tie.p_value == 1.0
}

test "a sample's comparison is what its formula gives, whichever scorer is first" (
  draw: HeavyTrial,
) {
  trial = draw.trial()
  Trial { first, second, weights } = trial
  comparison = trial.compare(:sampling)
  for (cases, area) in [(first, comparison.first), (second, comparison.second)] {
    expect area
      == Sweep.weighted(cases.scores, cases.outcomes, weights, :sampling).estimate_area(0.9)
  }

  difference = comparison.difference
  margin = 1.6448536269514726 * difference.standard_error
  expect difference.value.is_near(comparison.first.value - comparison.second.value, 1e-15)
  expect difference.standard_error.is_near(sampling_variance(first, second, weights).sqrt(), 1e-14)
  expect difference.low.is_near(max(difference.value - margin, -1.0), 1e-14)
  expect difference.high.is_near(min(difference.value + margin, 1.0), 1e-14)
  if comparison.z is some(z) { expect z.is_finite() }
  if comparison.p_value is some(p) { expect 0.0 <= p <= 1.0 }

  swapped = Trial { first: second, second: first, weights }.compare(:sampling)
  expect swapped.z == comparison.z.map(z => -z) and swapped.p_value == comparison.p_value
}

// The tolerance for a standard error is relative, so a 0 has to be matched exactly.
fn expect_alike(actual: Comparison, expected: Comparison) {
  for (a, b) in [
    (actual.first, expected.first),
    (actual.second, expected.second),
    (actual.difference, expected.difference),
  ] {
    expect a.value.is_near(b.value, 1e-15) and a.low.is_near(b.low, 1e-14)
    expect a.high.is_near(b.high, 1e-14)
    expect a.standard_error.is_near(b.standard_error, b.standard_error * 1e-14)
  }

  expect (actual.p_value is none) == (expected.p_value is none)
  if actual.p_value is some(p) and expected.p_value is some(q) { expect p.is_near(q, 1e-14) }
}

test "repeats have the comparison of the cases written out" (draw: LightTrial) {
  trial = draw.trial()
  first = trial.first.written_out(trial.weights)
  second = trial.second.written_out(trial.weights)
  expected = compare(first.scores, second.scores, first.outcomes, 0.9) catch problem {
    expect trial.compare(:repeats) fails e and e == problem
    return
  }

  expect_alike(trial.compare(:repeats), expected)
}

test "scaling one outcome's sampling weights changes no estimate" (
  draw: HeavyTrial,
  outcome: Bool,
  heavy: Heavy,
) {
  trial = draw.trial()
  var scaled = copy trial
  factor = min(heavy.weight(), trillion / trial.weights.sum())
  for index, edit weight in scaled.weights {
    if trial.first.outcomes[index] == outcome { weight *= factor }
  }

  expect_alike(scaled.compare(:sampling), trial.compare(:sampling))
}

test "equal sampling weights within each outcome give the unweighted estimates" (
  draw: HeavyTrial,
  positive: Heavy,
  negative: Heavy,
) {
  Trial { first, second, .. } = draw.trial()
  weights =
    first.outcomes.map(outcome => if outcome { positive.weight() } else { negative.weight() })
  expect_alike(
    Trial { first, second, weights }.compare(:sampling),
    compare(first.scores, second.scores, first.outcomes, 0.9),
  )
}
