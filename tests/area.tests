import cutoffs { Area, Sweep }
import ./model { Cases, Level, ct_ratings, six_cases }

fn area_of(cases: Cases) -> Area { Sweep.new(cases.scores, cases.outcomes).area() }

test "a tie counts as half" {
  area = area_of(six_cases())
  expect area == Area { ordered_pairs: 5, tied_pairs: 1, pairs: 9 }
  expect area.value() == 11.0 / 18.0
}

test "a perfect scorer gets 1, a constant one a half and a backward one 0" {
  expect Sweep.new([2.0, 1.0], [true, false]).area().value() == 1.0
  expect Sweep.new([1.0, 1.0], [true, false]).area().value() == 0.5
  expect Sweep.new([1.0, 2.0], [true, false]).area().value() == 0.0
}

test "Hanley and McNeil's ratings have the area that they give" {
  expect area_of(ct_ratings()).value().to_fixed(3) == "0.893"
}

test "the area is what trying every pair gives, and is the area under the curve" (
  positive: Level,
  negative: Level,
  others: List<(Level, Bool)>,
) {
  cases = Cases.of(positive, negative, others)
  var expected = Area { ordered_pairs: 0, tied_pairs: 0, pairs: 0 }
  for p in cases.scores_with(true) {
    for n in cases.scores_with(false) {
      expected.ordered_pairs += Int(p > n)
      expected.tied_pairs += Int(p == n)
      expected.pairs += 1
    }
  }

  expect area_of(cases) == expected

  curve = Sweep.new(cases.scores, cases.outcomes).roc_curve()
  var trapezoids = 0.0
  for at in 1..curve.size {
    width = curve[at].false_alarm_rate - curve[at - 1].false_alarm_rate
    trapezoids += width * (curve[at].recall + curve[at - 1].recall) / 2.0
  }

  expect expected.value().is_near(trapezoids, 1e-14)
}
