import cutoffs { Estimate, Sweep, WeightKind }
import ./model { Cases, Level, SmallWeight, sampling_variance, six_outcomes, six_scores }

const trillion = 1_000_000_000_000

fn estimate(scores: [F64], outcomes: [Bool], weights: [Int], kind: WeightKind) -> Estimate {
  Sweep.weighted(scores, outcomes, weights, kind).estimate_area()
}

fn error_of_six(weights: [Int], kind: WeightKind) -> Text {
  estimate(six_scores, six_outcomes, weights, kind).standard_error.to_fixed(6)
}

test "sampling weights leave more uncertainty than repeats" {
  expect error_of_six([1, 20, 1, 20, 1, 20], :sampling) == "0.283279"
  expect error_of_six([1, 20, 1, 20, 1, 20], :repeats) == "0.203675"
  expect error_of_six([2, 3, 1, 4, 3, 5], :sampling) == "0.302196"
  expect error_of_six([2, 3, 1, 4, 3, 5], :repeats) == "0.149306"
}

test "a case of weight 0 wasn't seen" {
  expect error_of_six([1, 0, 1, 1, 0, 1], :sampling) == "0.176777"
}

test "two cases of each outcome have to have been seen" {
  expect estimate([2.0, 1.0], [true, false], [5, 7], :repeats)
    == Estimate { value: 1.0, standard_error: 0.0, low: 1.0, high: 1.0 }

  sampled = Sweep.weighted([2.0, 1.0], [true, false], [5, 7], :sampling)
  expect sampled.area().value() == 1.0
  expect sampled.estimate_area() fails :too_few_cases(1, 1)

  expect error_of_six([1, 4, 0, 5, 0, 0], :repeats) fails :too_few_cases(1, 9)
  expect error_of_six([1, 4, 0, 5, 0, 0], :sampling) fails :too_few_cases(1, 2)
  expect error_of_six([4, 0, 5, 1, 6, 0], :repeats) fails :too_few_cases(15, 1)
  expect error_of_six([4, 0, 5, 1, 6, 0], :sampling) fails :too_few_cases(3, 1)
}

test "the largest weights have their standard errors" {
  scores = [3.0, 2.0, 2.0, 1.0]
  outcomes = [true, true, false, false]
  weights = [trillion / 4; 4]
  expect estimate(scores, outcomes, weights, :sampling).standard_error.to_fixed(6) == "0.176777"
  expect estimate(scores, outcomes, weights, :repeats).standard_error.is_near(2.5e-7, 1e-18)
}

// Twenty of these fit in the total, and they run from 1 to 50 billion.
data Heavy { digits: Digits, shift: Shift }
type Digits = Int where 1 <= it <= 50_000_000_000
type Shift = Int where 0 <= it <= 36

fn Heavy.weight(self) -> Int { max(@digits >> @shift, 1) }

// Two scorers' scores for up to twenty cases, two or more of each outcome.
data Trial { first: Cases, second: Cases, weights: List<Int> }

data Draw { four: [(Level, Level, Heavy); 4], others: List<(Level, Level, Bool, Heavy?)> }

fn Draw.trial(self) -> Trial {
  all = @others.first_items(16).map(case => (case.0, case.1, case.2, case.3?.weight() else 0))
    + List.filled_by(4, i => (@four[i].0, @four[i].1, i % 2 == 0, @four[i].2.weight()))
  outcomes = all.map(case => case.2)
  Trial {
    first: Cases { scores: all.map(case => case.0.score), outcomes },
    second: Cases { scores: all.map(case => case.1.score), outcomes },
    weights: all.map(case => case.3),
  }
}

test "no weights give a perfect or a constant scorer any spread" (draw: Draw, kind: WeightKind) {
  Trial { first, weights, .. } = draw.trial()
  expect estimate(first.outcomes.map(outcome => F64(Int(outcome))), first.outcomes, weights, kind)
    == Estimate { value: 1.0, standard_error: 0.0, low: 1.0, high: 1.0 }
  expect estimate(first.scores.map(_ => 0.1), first.outcomes, weights, kind)
    == Estimate { value: 0.5, standard_error: 0.0, low: 0.5, high: 0.5 }
}

test "a sample's standard error is what its formula gives" (draw: Draw) {
  Trial { first, weights, .. } = draw.trial()
  area = estimate(first.scores, first.outcomes, weights, :sampling)
  margin = 1.9599639845400536 * area.standard_error
  expect area.standard_error.is_near(sampling_variance(first, none, weights).sqrt(), 1e-14)
  expect area.low.is_near(max(area.value - margin, 0.0), 1e-14)
  expect area.high.is_near(min(area.value + margin, 1.0), 1e-14)
  expect 0.0 <= area.low <= area.value <= area.high <= 1.0
}

test "repeats have the estimate of the cases written out" (all: List<(Level, Bool, SmallWeight)>) {
  given = Cases { scores: all.map(case => case.0.score), outcomes: all.map(case => case.1) }
  weights = all.map(case => Int(case.2))
  cases = given.written_out(weights)
  expected = Sweep.new(cases.scores, cases.outcomes).estimate_area() catch problem {
    expect estimate(given.scores, given.outcomes, weights, :repeats) fails e and e == problem
    return
  }

  expect estimate(given.scores, given.outcomes, weights, :repeats) == expected
}
