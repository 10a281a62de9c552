import cutoffs { Choice, Costs, Counts, Cutoff, Limits, Places, Sweep, WeightKind }
import ./model { six_outcomes }

const dear_misses = Costs { miss: 10, false_alarm: 1 }
const scores: List<F64> = [0.913, 0.826, 0.647, 0.647, 0.358, 0.104]

fn choice(cutoff: Cutoff, counts: [Int; 4], cost: Int) -> Choice {
  [hits, misses, false_alarms, correct_rejections] = counts
  Choice { cutoff, counts: Counts { hits, misses, false_alarms, correct_rejections }, cost }
}

// The choice for one positive case with this score, and a negative one at -7.5.
fn chosen_for(score: F64, places: Places?) -> Choice? {
  Sweep.new([-7.5, score], [false, true]).cheapest(dear_misses, places: places)
}

test "the cutoff has no more places than were asked for" {
  sweep = Sweep.new(scores, six_outcomes)
  (places, cutoff) = each((2, 0.35), (1, 0.3), (3, 0.358), (9, 0.358))
  expect sweep.cheapest(dear_misses, places: places) == choice(:at_least(cutoff), [3, 0, 2, 1], 2)
  expect sweep.cheapest(dear_misses) == choice(:at_least(0.358), [3, 0, 2, 1], 2)
}

test "places work along with the limits" {
  sweep = Sweep.new(scores, six_outcomes)
  expect sweep.cheapest(dear_misses, Limits { max_flagged: 4 }, places: 2)
    == choice(:at_least(0.64), [2, 1, 2, 1], 12)
  expect sweep.cheapest(dear_misses, Limits { max_flagged: 4, min_recall: 1.0 }, places: 2) is none
  expect sweep.cheapest(dear_misses, Limits { max_flagged: 0 }, places: 2)
    == choice(:above_all, [0, 3, 0, 3], 30)
}

test "places work with either kind of weight" {
  sweep = Sweep.weighted(scores, six_outcomes, [1, 20, 1, 20, 1, 20], each(WeightKind.all))
  expect sweep.cheapest(dear_misses, places: 2) == choice(:at_least(0.91), [1, 2, 0, 60], 20)
}

expect Places.of(-1) is none and Places.of(10) is none and Places.of(0) == 0 and Places.of(9) == 9

test "a score is rounded down by what decimals read as" {
  (score, places, cutoff) = each(
    (0.29, 2, 0.29),
    (0.57, 2, 0.57),
    (0.7999999999999999, 2, 0.79),
    (0.30000000000000004, 2, 0.3),
    (0.004, 2, 0.0),
    (-0.004, 2, -0.01),
    (-1.234, 1, -1.3),
    (-1.234, 0, -2.0),
    (712.6, 0, 712.0),
    (1e300, 9, 1e300),
  )

  expect chosen_for(score, places) == choice(:at_least(cutoff), [1, 0, 0, 1], 0)
}

test "the infinities have no places" {
  infinity = F64.infinity()
  expect chosen_for(infinity, 2) == choice(:at_least(infinity), [1, 0, 0, 1], 0)
  expect chosen_for(-infinity, 2) == choice(:at_least(-infinity), [1, 0, 1, 0], 1)
}

test "a zero only prints with a minus sign if the score does" {
  expect chosen_for(0.004, 2)?.cutoff is some(:at_least(plain)) and plain.to_fixed(2) == "0.00"
  expect chosen_for(-0.0, 2)?.cutoff is some(:at_least(signed)) and signed.bits() == (-0.0).bits()
}

test "scores that so few places can't separate give the next best cutoff, and not a rounded one" {
  sweep = Sweep.new([0.9, 0.468, 0.462, 0.46, 0.1], [true, true, false, false, false])
  costs = Costs { miss: 3, false_alarm: 2 }
  expect sweep.cheapest(costs, places: 3) == choice(:at_least(0.468), [2, 0, 0, 3], 0)
  expect sweep.cheapest(costs, places: 2) == choice(:at_least(0.9), [1, 1, 0, 3], 3)

  // Rounding 0.468 down would break this limit, and rounding it up would break the other.
  limits = Limits { max_flagged: 2, min_recall: 1.0 }
  expect sweep.cheapest(costs, limits) is not none
  expect sweep.cheapest(costs, limits, places: 2) is none
}

test "a case of weight 0 neither blocks a cutoff nor lowers it" {
  outcomes = [true, false, true, false]
  sweep = Sweep.weighted([0.468, 0.462, 0.3, 0.1], outcomes, [1, 0, 0, 1], each(WeightKind.all))
  expect sweep.cheapest(dear_misses, places: 2) == choice(:at_least(0.46), [1, 0, 0, 1], 0)
}
