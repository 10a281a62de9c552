import cutoffs { Confidence, Estimate, Sweep }
import ./drawn { Level, TwoScorers }
import ./examples { ct_ratings, six }
import ./model { Cases, covariance }

fn estimate(cases: Cases, confidence: Confidence = 0.95) -> Estimate {
  Sweep.new(cases.scores, cases.outcomes).estimate_area(confidence)
}

test "Hanley and McNeil's ratings have their known standard error and interval" {
  area = estimate(ct_ratings())
  expect area.value.to_fixed(4) == "0.8932" and area.standard_error.to_fixed(4) == "0.0307"
  expect area.low.to_fixed(5) == "0.83295" and area.high.to_fixed(5) == "0.95339"
}

// These quantiles are from Python's statistics.NormalDist.
test "the interval reaches the normal quantile for its confidence" {
  (confidence, z) = each(
    (1e-9, 1.2533141e-9),
    (0.5, 0.6744897501960817),
    (0.9, 1.6448536269514726),
    (0.95, 1.9599639845400536),
    (0.99, 2.5758293035489),
    (0.9999999999999999, 8.292361075813595),
  )

  area = estimate(ct_ratings(), confidence)
  expect ((area.value - area.low) / area.standard_error).is_near(z, 1e-13)
}

test "any confidence is the normal distribution's share within the interval" (
  confidence: Confidence,
) {
  area = estimate(ct_ratings(), confidence)
  z = (area.value - area.low) / area.standard_error
  expect (z / F64(2.0).sqrt()).erf().is_near(confidence, 1e-14)
}

test "the confidence is 0.95 unless it's given" {
  cases = ct_ratings()
  expect Sweep.new(cases.scores, cases.outcomes).estimate_area() == estimate(cases, 0.95)
}

test "the interval stops at 0 and 1" {
  area = estimate(six, 0.99)
  expect area.low == 0.0 and area.high == 1.0
}

test "a perfect or a constant scorer has a standard error of exactly 0" {
  outcomes = [true, true, true, false, false]
  expect Sweep.new([5.0, 4.0, 3.0, 2.0, 1.0], outcomes).estimate_area()
    == Estimate { value: 1.0, standard_error: 0.0, low: 1.0, high: 1.0 }
  expect Sweep.new([0.1; 5], outcomes).estimate_area()
    == Estimate { value: 0.5, standard_error: 0.0, low: 0.5, high: 0.5 }
}

test "one case of an outcome says nothing about its spread" {
  scores = [1.0, 2.0, 3.0]
  expect Sweep.new(scores, [true, false, false]).estimate_area() fails :too_few_cases(1, 2)
  expect Sweep.new(scores, [true, true, false]).estimate_area() fails :too_few_cases(2, 1)
}

expect Confidence.of(0.0) is none and Confidence.of(1.0) is none and Confidence.of(95.0) is none
expect Confidence.of(F64.nan()) is none and Confidence.of(1e-300) is not none

test "the variance is what the paper's formulas give" (draw: TwoScorers<Level>) {
  (cases, _) = draw.cases()
  area = estimate(cases)
  expect area.standard_error.powi(2).is_near(covariance(cases, cases), 1e-14)
  expect 0.0 <= area.low <= area.value <= area.high <= 1.0
}
