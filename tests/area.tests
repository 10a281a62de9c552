import cutoffs { Area, Sweep }
import json { Json }
import random
import ./drawn { BothOutcomes }
import ./examples { ct_ratings, six }
import ./model { Cases }

fn area_of(cases: Cases) -> Area { Sweep.new(cases.scores, cases.outcomes).area() }

test "a tie counts as half" {
  area = area_of(six)
  expect area == Area { ordered_pairs: 5, tied_pairs: 1, pairs: 9 }
  expect area.value() == 11.0 / 18.0
}

test "a perfect scorer gets 1, a constant one a half and a backward one 0" {
  expect Sweep.new([2.0, 1.0], [true, false]).area().value() == 1.0
  expect Sweep.new([1.0, 1.0], [true, false]).area().value() == 0.5
  expect Sweep.new([1.0, 2.0], [true, false]).area().value() == 0.0
}

test "Hanley and McNeil's ratings have the area that they give" {
  expect area_of(ct_ratings()).value().to_fixed(3) == "0.893"
}

data Report is Json { area: Area }

// Reads an area with these counts from a caller's JSON, and returns its value unless it's refused.
fn saved_value(ordered: Int, tied: Int, pairs: Int) -> F64? {
  area = json.object()
    .put("ordered_pairs", "{ordered}")
    .put("tied_pairs", "{tied}")
    .put("pairs", "{pairs}")
    .finish()
  json.try_decode<Report>("\{\"area\": {area}}").map(report => report.area.value())
}

test "an area that a caller reads back is refused unless it's a fraction from 0 to 1" {
  expect saved_value(8, 1, 9) == 17.0 / 18.0 and saved_value(0, 0, 1) == 0.0

  (ordered, tied, pairs) = each((0, 0, 0), (5, 0, 0), (9, 5, 9), (8, 2, 9))
  expect saved_value(ordered, tied, pairs) is none
}

// The claim on `value` stops at 2^60 pairs, and this doesn't.
test "any area that can be made has a value from 0 to 1" (area: Area) {
  expect 0.0 <= area.value() <= 1.0
}

// Says, in whole numbers, whether no float is nearer to this fraction, which is from 0 to 1.
fn is_nearest(value: F64, numerator: i128, denominator: i128) -> Bool {
  if numerator == 0 or value <= 0.0 { return numerator == 0 and value == 0.0 }

  // The value is `digits / 2^shift`.
  digits = i128(value.bits() % (1 << 52)) + (1 << 52)
  shift = 1075 - Int(value.bits() >> 52)
  excess = digits * denominator - (numerator << shift)

  // Floats are twice as dense just below a power of two.
  if digits == 1 << 52 and excess > 0 { return 4 * excess <= denominator }
  2 * excess.abs() <= denominator
}

expect is_nearest(1.0 / 3.0, 1, 3) and not is_nearest(1.0 / 3.0 + F64.epsilon() / 4.0, 1, 3)

test "the value is the nearest float to the fraction, up to 2^52 pairs" (seed: u64) {
  var rng = random.new(seed)
  for bits in 0..=52 {
    pairs = (1 << bits) - rng.below(1 << bits)
    ordered_pairs = rng.below(pairs + 1)
    tied_pairs = rng.below(pairs - ordered_pairs + 1)
    value = Area { ordered_pairs, tied_pairs, pairs }.value()
    expect is_nearest(value, 2 * ordered_pairs + tied_pairs, 2 * pairs)
  }
}

test "one wrong pair or one tie in 2^52 pairs still shows" {
  pairs: i128 = 1 << 52
  expect Area { ordered_pairs: pairs - 1, tied_pairs: 0, pairs }.value() == 1.0 - F64.epsilon()
  expect Area { ordered_pairs: pairs - 1, tied_pairs: 1, pairs }.value()
    == 1.0 - F64.epsilon() / 2.0
}

test "past 2^52 pairs, the value is within a few units in the last place" {
  scale = (i128(1) << each(50..=108)) - 1
  area = Area { ordered_pairs: 5 * scale, tied_pairs: scale, pairs: 9 * scale }
  expect area.value().is_near(11.0 / 18.0, F64.epsilon())
}

test "the area is what trying every pair gives, and is the area under the curve" (
  draw: BothOutcomes,
) {
  cases = draw.cases()
  var ordered_pairs = 0, tied_pairs = 0, pairs = 0
  for p in cases.scores_with(true) {
    for n in cases.scores_with(false) {
      ordered_pairs += Int(p > n)
      tied_pairs += Int(p == n)
      pairs += 1
    }
  }

  expected = Area { ordered_pairs, tied_pairs, pairs }
  expect area_of(cases) == expected

  curve = Sweep.new(cases.scores, cases.outcomes).roc_curve()
  var trapezoids = 0.0
  for at in 1..curve.size {
    width = curve[at].false_alarm_rate - curve[at - 1].false_alarm_rate
    trapezoids += width * (curve[at].recall + curve[at - 1].recall) / 2.0
  }

  expect expected.value().is_near(trapezoids, 1e-14)
}
