import cutoffs { Confidence, Estimate, Sweep, compare }
import random
import ./drawn { AnyFloat, Level, TwoScorers }
import ./examples { ct_ratings }
import ./model { Cases, covariance }

// These answers were worked out in Python, with exact fractions and the paper's covariance matrix.
test "two scorers on different scales" {
  outcomes = List.filled(6, true) + List.filled(8, false)
  first = [0.95, 0.9, 0.7, 0.7, 0.55, 0.3, 0.7, 0.6, 0.4, 0.35, 0.3, 0.2, 0.1, 0.05]
  second = [80, 45, 62, 30, 45, 50, 45, 70, 20, 55, 10, 30, 35, 15].map(score => F64(score))
  comparison = compare(first, second, outcomes)
  expect comparison.first.value == 27.0 / 32.0 and comparison.second.value == 71.0 / 96.0
  expect comparison.difference.value == 10.0 / 96.0
  expect comparison.difference.standard_error.is_near(0.14848774734337886, 1e-15)
  expect comparison.difference.low.is_near(-0.18686397027183899, 1e-15)
  expect comparison.difference.high.is_near(0.39519730360517236, 1e-15)
  expect comparison.z is some(z) and z.is_near(0.7015169165828922, 1e-15)
  expect comparison.p_value is some(p) and p.is_near(0.4829804812472567, 1e-15)
}

test "rescaling a scorer makes no difference" {
  cases = ct_ratings()
  comparison = compare(cases.scores, cases.scores.map(score => score.exp()), cases.outcomes)
  expect comparison.difference.value == 0.0 and comparison.difference.standard_error == 0.0
  expect comparison.z == 0.0 and comparison.p_value == 1.0
}

test "a difference's interval stops at -1" {
  comparison = compare([1.0, 3.0, 2.0, 4.0], [4.0, 3.0, 2.0, 1.0], [true, true, false, false])
  expect comparison.first.value == 0.25 and comparison.second.value == 1.0

  difference = comparison.difference
  expect difference.value == -0.75 and difference.standard_error.to_fixed(6) == "0.353553"
  expect difference.low == -1.0 and difference.high.to_fixed(6) == "-0.057048"
}

test "a difference with no spread has no p-value" {
  comparison = compare([4.0, 3.0, 2.0, 1.0], [0.0; 4], [true, true, false, false])
  expect comparison.difference.value == 0.5 and comparison.difference.standard_error == 0.0
  expect comparison.z is none and comparison.p_value is none
}

test "rounding never turns no spread into a little, whatever the numbers of cases" {
  outcomes = List.filled(each(2, 3, 7, 49), true) + List.filled(each(2, 3, 10, 101), false)
  perfect = outcomes.map(outcome => F64(Int(outcome)))
  comparison = compare(List.filled(outcomes.size, 0.1), perfect, outcomes)
  expect comparison.difference
    == Estimate { value: -0.5, standard_error: 0.0, low: -0.5, high: -0.5 }
  expect comparison.z is none and comparison.p_value is none
}

test "a tiny p-value isn't rounded to 0" {
  cases = ct_ratings()
  comparison = compare(cases.scores, cases.scores.map(score => -score), cases.outcomes)
  expect comparison.p_value is some(p) and 1e-38 < p < 1e-36  // z is 12.8.

  // This is from Python's math.erfc.
  expect comparison.p_value is some(p) and p.is_near(1.7106574840594869e-37, 1e-49)
}

test "both scorers' cases are checked" {
  good = [1.0, 2.0, 3.0, 4.0]
  outcomes = [true, false, true, false]
  expect compare(good[..3], good, outcomes) fails :sizes_differ(3, 4)
  expect compare(good, good[..3], outcomes) fails :sizes_differ(3, 4)
  expect compare(good, [1.0, 2.0, F64.nan(), 4.0], outcomes) fails :score_is_nan(2)
  expect compare(good, good, [true, false, false, false]) fails :too_few_cases(1, 3)
}

test "when both scorers have a problem, it's the first one's that's reported" {
  nan = F64.nan()
  outcomes = [true, false, true, false]
  expect compare([1.0; 3], [1.0; 5], outcomes) fails :sizes_differ(3, 4)
  expect compare([1.0, 2.0, 3.0, nan], [nan; 4], outcomes) fails :score_is_nan(3)
  expect compare([1.0, nan, 3.0, 4.0], [1.0; 5], outcomes) fails :score_is_nan(1)
  expect compare([1.0; 4], [nan; 4], [true, false, false, false]) fails :too_few_cases(1, 3)
}

test "a comparison is what the paper's formulas give, whichever scorer is first" (
  draw: TwoScorers<Level>,
) {
  (a, b) = draw.cases()
  outcomes = a.outcomes
  comparison = compare(a.scores, b.scores, outcomes, 0.9)
  expect comparison.first == Sweep.new(a.scores, outcomes).estimate_area(0.9)
  expect comparison.second == Sweep.new(b.scores, outcomes).estimate_area(0.9)

  difference = comparison.difference
  variance = covariance(a, a) + covariance(b, b) - 2.0 * covariance(a, b)
  margin = 1.6448536269514726 * difference.standard_error
  expect difference.value.is_near(comparison.first.value - comparison.second.value, 1e-15)
  expect difference.standard_error.powi(2).is_near(variance, 1e-14)
  expect difference.low.is_near(max(difference.value - margin, -1.0), 1e-14)
  expect difference.high.is_near(min(difference.value + margin, 1.0), 1e-14)
  if comparison.p_value is some(p) { expect 0.0 <= p <= 1.0 }

  swapped = compare(b.scores, a.scores, outcomes, 0.9)
  expect swapped.z == comparison.z.map(z => -z) and swapped.p_value == comparison.p_value
}

fn is_sound(estimate: Estimate, lowest: F64) -> Bool {
  0.0 <= estimate.standard_error <= 2.0
    and lowest <= estimate.low <= estimate.value <= estimate.high <= 1.0
}

test "no floats and no confidence give a NaN, or an interval that misses its own estimate" (
  draw: TwoScorers<AnyFloat>,
  confidence: Confidence,
) {
  (Cases { scores: first, outcomes }, Cases { scores: second, .. }) = draw.cases()
  if (first + second).any(score => score.is_nan()) {
    expect compare(first, second, outcomes, confidence) fails :score_is_nan(_)
    return
  }

  comparison = compare(first, second, outcomes, confidence)
  expect is_sound(comparison.first, 0.0) and is_sound(comparison.second, 0.0)
  expect is_sound(comparison.difference, -1.0)
  if comparison.z is some(z) { expect z.is_finite() }
  if comparison.p_value is some(p) { expect 0.0 <= p <= 1.0 }
  expect 0.0 < Sweep.new(first, outcomes).average_precision() <= 1.0
}

test "the order of the cases doesn't change a digit, but which scores share a case does" (
  seed: u64,
) {
  var rng = random.new(seed)
  cases = ct_ratings()
  rival = cases.scores.map(score => score + rng.float())
  var order = List.filled_by(rival.size, i => i)
  rng.shuffle(edit order)
  comparison = compare(cases.scores, rival, cases.outcomes)
  expect comparison == compare(
    order.map(i => cases.scores[i]),
    order.map(i => rival[i]),
    order.map(i => cases.outcomes[i]),
  )

  // The 58 negative cases come first. Reversing their scores keeps the area, and breaks the pairs.
  unpaired = compare(cases.scores, rival[..58].reversed() + rival[58..], cases.outcomes)
  expect unpaired.second == comparison.second
  expect unpaired.difference.standard_error > comparison.difference.standard_error
}
