import cutoffs { Choice, Costs, Counts, Cutoff, Limits, Places, Sweep, WeightKind, no_limit }
import random
import ./drawn { BothOutcomes, Hundredths, SmallWeight, weighted_cases_of }
import ./examples { dear_misses, fine_scores, six }
import ./model { Tenths, WholeLimits, drop_digits, reads_back }

fn choice(cutoff: Cutoff, counts: [Int; 4], cost: Int) -> Choice {
  [hits, misses, false_alarms, correct_rejections] = counts
  Choice { cutoff, counts: Counts { hits, misses, false_alarms, correct_rejections }, cost }
}

// The choice for one positive case with this score, and a negative one at -7.5.
fn chosen_for(score: F64, places: Places) -> Choice? {
  Sweep.new([-7.5, score], [false, true]).cheapest(dear_misses, places: places)
}

test "the cutoff has no more places than were asked for" {
  sweep = Sweep.new(fine_scores, six.outcomes)
  (places, cutoff) = each((2, 0.35), (1, 0.3), (3, 0.358), (9, 0.358))
  expect sweep.cheapest(dear_misses, places: places) == choice(:at_least(cutoff), [3, 0, 2, 1], 2)
  expect sweep.cheapest(dear_misses) == choice(:at_least(0.358), [3, 0, 2, 1], 2)
}

test "places work along with the limits" {
  sweep = Sweep.new(fine_scores, six.outcomes)
  expect sweep.cheapest(dear_misses, Limits { max_flagged: 4 }, places: 2)
    == choice(:at_least(0.64), [2, 1, 2, 1], 12)
  expect sweep.cheapest(dear_misses, Limits { max_flagged: 4, min_recall: 1.0 }, places: 2) is none
  expect sweep.cheapest(dear_misses, Limits { max_flagged: 0 }, places: 2)
    == choice(:above_all, [0, 3, 0, 3], 30)
}

test "numbers that pass their checks are limits, and leaving them out is none" {
  sweep = Sweep.new(fine_scores, six.outcomes)
  zero = Size.of(0) else panic("0 is in range")
  four = Size.of(4) else panic("4 is in range")
  two = Places.of(2) else panic("2 is in range")
  expect sweep.cheapest(dear_misses, Limits { max_flagged: zero })
    == choice(:above_all, [0, 3, 0, 3], 30)
  expect sweep.cheapest(dear_misses, Limits { max_flagged: four })
    == choice(:at_least(0.647), [2, 1, 2, 1], 12)
  expect sweep.cheapest(dear_misses, Limits { max_flagged: four }, places: two)
    == choice(:at_least(0.64), [2, 1, 2, 1], 12)

  usual = choice(:at_least(0.358), [3, 0, 2, 1], 2)
  expect sweep.cheapest(dear_misses) == usual
  expect sweep.cheapest(dear_misses, Limits { max_flagged: no_limit }, places: no_limit) == usual
}

test "places work with either kind of weight" {
  sweep = Sweep.weighted(fine_scores, six.outcomes, [1, 20, 1, 20, 1, 20], each(WeightKind.all))
  expect sweep.cheapest(dear_misses, places: 2) == choice(:at_least(0.91), [1, 2, 0, 60], 20)
}

expect Places.of(-1) is none and Places.of(10) is none and Places.of(0) == 0 and Places.of(9) == 9

test "a score is rounded down by what decimals read as" {
  (score, places, cutoff) = each(
    (0.29, 2, 0.29),
    (0.57, 2, 0.57),
    (0.7999999999999999, 2, 0.79),
    (0.30000000000000004, 2, 0.3),
    (0.004, 2, 0.0),
    (-0.004, 2, -0.01),
    (-1.234, 1, -1.3),
    (-1.234, 0, -2.0),
    (712.6, 0, 712.0),
    (1e300, 9, 1e300),
  )

  expect chosen_for(score, places) == choice(:at_least(cutoff), [1, 0, 0, 1], 0)
}

test "the infinities have no places" {
  infinity = F64.infinity()
  expect chosen_for(infinity, 2) == choice(:at_least(infinity), [1, 0, 0, 1], 0)
  expect chosen_for(-infinity, 2) == choice(:at_least(-infinity), [1, 0, 1, 0], 1)
}

test "a zero only prints with a minus sign if the score does" {
  expect chosen_for(0.004, 2)?.cutoff is some(:at_least(plain)) and plain.to_fixed(2) == "0.00"
  expect chosen_for(-0.0, 2)?.cutoff is some(:at_least(signed)) and signed.bits() == (-0.0).bits()
}

test "scores that so few places can't separate give the next best cutoff, and not a rounded one" {
  sweep = Sweep.new([0.9, 0.468, 0.462, 0.46, 0.1], [true, true, false, false, false])
  costs = Costs { miss: 3, false_alarm: 2 }
  expect sweep.cheapest(costs, places: 3) == choice(:at_least(0.468), [2, 0, 0, 3], 0)
  expect sweep.cheapest(costs, places: 2) == choice(:at_least(0.9), [1, 1, 0, 3], 3)

  // Rounding 0.468 down would break this limit, and rounding it up would break the other.
  limits = Limits { max_flagged: 2, min_recall: 1.0 }
  expect sweep.cheapest(costs, limits) is not none
  expect sweep.cheapest(costs, limits, places: 2) is none
}

// It takes three places to separate these positive cases from the negative ones.
fn sweep_near_one() -> Sweep {
  Sweep.new([0.9999, 0.9998, 0.991, 0.99], [true, true, false, false])
}

test "too few places can flag everything, where one more would make no mistake" {
  sweep = sweep_near_one()
  expect sweep.cheapest(dear_misses) == choice(:at_least(0.9998), [2, 0, 0, 2], 0)
  expect sweep.cheapest(dear_misses, places: 3) == choice(:at_least(0.999), [2, 0, 0, 2], 0)
  expect sweep.cheapest(dear_misses, places: 2) == choice(:at_least(0.99), [2, 0, 2, 0], 2)
}

test "a precision that so few places can't reach flags nothing, unless recall has a floor too" {
  sweep = sweep_near_one()
  expect sweep.cheapest(dear_misses, Limits { min_precision: 0.6 }, places: 2)
    == choice(:above_all, [0, 2, 0, 2], 20)

  limits = Limits { min_precision: 0.6, min_recall: 0.5 }
  expect sweep.cheapest(dear_misses, limits, places: 2) is none
}

test "places, weights and the limits on rates work together" {
  sweep = Sweep.weighted(fine_scores, six.outcomes, [2, 3, 1, 4, 3, 5], each(WeightKind.all))
  expect sweep.cheapest(dear_misses, Limits { min_precision: 0.45 }, places: 1)
    == choice(:at_least(0.3), [6, 0, 7, 5], 7)

  strict = each(Limits { min_precision: 0.5 }, Limits { max_false_alarm_rate: 0.5 })
  expect sweep.cheapest(dear_misses, strict, places: 1) == choice(:at_least(0.9), [2, 4, 0, 12], 40)
}

test "a case of weight 0 neither blocks a cutoff nor lowers it" {
  outcomes = [true, false, true, false]
  sweep = Sweep.weighted([0.468, 0.462, 0.3, 0.1], outcomes, [1, 0, 0, 1], each(WeightKind.all))
  expect sweep.cheapest(dear_misses, places: 2) == choice(:at_least(0.46), [1, 0, 0, 1], 0)
}

// Checks the cutoff that flags just this score against what its digits say.
fn expect_rounded_down(score: F64, places: Places) {
  if score.is_nan() { return }
  sweep = Sweep.new([score, -F64.infinity()], [true, false])
  expected = drop_digits(score, places)
  expect sweep.cheapest(dear_misses, places: places)?.cutoff == :at_least(expected)
  expect reads_back(expected, places)
  expect (expected == score) == reads_back(score, places)
}

// Checks the seven floats around this one, and their negatives.
fn expect_rounded_down_near(score: F64, places: Places) {
  for step in 0..7 {
    near = F64.from_ordered_bits(score.ordered_bits() - 3 + u64(step))
    expect_rounded_down(near, places)
    expect_rounded_down(-near, places)
  }
}

test "any score is rounded down as its digits are" (score: F64, places: Places) {
  expect_rounded_down(score, places)
}

test "so are the floats around a decimal of any length" {
  places = each(0..10)
  var rng = random.new(1)
  for bits in 1..57 {
    for _ in 0..20 {
      expect_rounded_down_near(F64.from_decimal(rng.below(1 << bits), -places), places)
    }
  }
}

test "so are those where floats get coarser than the decimals, and at the ends of their range" {
  places = each(0..10)
  for bits in 0..64 {
    expect_rounded_down_near(F64(1.0).ldexp(bits), places)
    expect_rounded_down_near(F64.from_decimal(1, -places).ldexp(bits), places)
  }

  for score in [0.0, F64.smallest_normal(), F64.max_value()] {
    expect_rounded_down_near(score, places)
  }
}

type FewPlaces = Int where 0 <= it <= 2

test "the choice is what trying every decimal from the top down gives" (
  others: List<(Hundredths, Bool, SmallWeight)>,
  positive: Hundredths,
  negative: Hundredths,
  kind: WeightKind,
  places: FewPlaces,
  miss: SmallWeight,
  false_alarm: SmallWeight,
  recall: Tenths,
  max_flagged: u8?,
) {
  (given, weights) = weighted_cases_of(others + [(positive, true, 1), (negative, false, 1)])
  cases = given.written_out(weights)
  decimals = List.filled_by(61, i => Cutoff.at_least(F64.from_decimal(30 - i, -places)))
  costs = Costs { miss, false_alarm }
  whole_limits = WholeLimits { recall, max_flagged }
  expected = cases.cheapest([Cutoff.above_all] + decimals, costs, whole_limits)

  limits = whole_limits.as_limits()
  weighted = Sweep.weighted(given.scores, given.outcomes, weights, kind)
  expect weighted.cheapest(costs, limits, places) == expected
  expect Sweep.new(cases.scores, cases.outcomes).cheapest(costs, limits, places) == expected
}

test "awkward scores give a cutoff that reads back, and the usual one if they all do" (
  draw: BothOutcomes,
  places: Places,
  miss: SmallWeight,
  false_alarm: SmallWeight,
) {
  cases = draw.cases()
  sweep = Sweep.new(cases.scores, cases.outcomes)
  costs = Costs { miss, false_alarm }
  chosen = sweep.cheapest(costs, places: places) else panic("flagging nothing is permitted")
  expect chosen.counts == cases.counts_at(chosen.cutoff)
  if chosen.cutoff is :at_least(lowest) { expect reads_back(lowest, places) }
  if cases.scores.all(score => reads_back(score, places)) { expect sweep.cheapest(costs) == chosen }
}
