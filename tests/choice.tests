import cutoffs { Cost, Costs, Counts, Cutoff, Limits, Rate, Sweep, no_limit }
import ./drawn { BothOutcomes }
import ./examples { dear_misses, six }
import ./model { Tenths, WholeLimits }

fn chosen(costs: Costs, limits: Limits = Limits {}) -> Cutoff? {
  Sweep.new(six.scores, six.outcomes).cheapest(costs, limits)?.cutoff
}

const dear_alarms = Costs { miss: 1, false_alarm: 10 }

test "the dearer mistake is the one that's avoided" {
  expect chosen(dear_misses) == :at_least(0.3)
  expect chosen(dear_alarms) == :at_least(0.9)
}

test "flagging nothing or everything can be cheapest" {
  backward = Sweep.new([1.0, 2.0], [true, false])
  expect backward.cheapest(dear_alarms)?.cutoff == :above_all
  expect backward.cheapest(dear_misses)?.cutoff == :at_least(1.0)
}

test "each limit moves the choice" {
  expect chosen(dear_alarms, Limits { min_recall: 0.5 }) == :at_least(0.3)
  expect chosen(dear_misses, Limits { min_precision: 0.7 }) == :at_least(0.9)
  expect chosen(dear_misses, Limits { max_false_alarm_rate: 0.5 }) == :at_least(0.9)
  expect chosen(dear_misses, Limits { max_flagged: 4 }) == :at_least(0.6)
}

test "with no limits, a rare positive is worth any number of false alarms that cost less" {
  outcomes = List.filled(1000, false) + [true]
  sweep = Sweep.new(List.filled(1000, 2.0) + [1.0], outcomes)
  expect sweep.cheapest(Costs { miss: 1001, false_alarm: 1 })?.cutoff == :at_least(1.0)
  expect sweep.cheapest(Costs { miss: 999, false_alarm: 1 })?.cutoff == :above_all
}

test "the default limits permit the worst rates and the most flagged" {
  most = 1 << 56
  hits = each(0, 1, most)
  expect Limits {}.permits(Counts { hits, misses: most, false_alarms: most, correct_rejections: 0 })
}

data BadBudget {}

// As README.md advises, this only passes `no_limit` if there's no budget, and never for a bad one.
fn chosen_within(budget: Int?) -> Cutoff? {
  max_flagged = if budget is some(n) { Size.of(n) else fail BadBudget {} } else { no_limit }
  chosen(dear_misses, Limits { max_flagged })
}

test "a limit that's only sometimes there is `no_limit` when it isn't" {
  expect chosen_within(4) == :at_least(0.6) and chosen_within(none) == :at_least(0.3)
  expect chosen_within(-1) fails BadBudget {}
}

test "a tie isn't split to fill the room that's left" {
  expect chosen(dear_misses, Limits { max_flagged: 3 }) == :at_least(0.9)
}

test "limits that no cutoff meets give no choice" {
  expect chosen(dear_misses, Limits { min_recall: 1.0, max_flagged: 4 }) is none
}

test "a rate that's right on its limit is permitted" {
  counts = Counts { hits: 4, misses: 1, false_alarms: 6, correct_rejections: 14 }
  limits = Limits {
    min_recall: 0.8,
    min_precision: 0.4,
    max_false_alarm_rate: 0.3,
    max_flagged: 10,
  }

  expect limits.permits(counts)
}

test "flagging nothing meets a floor on precision" {
  backward = Sweep.new([1.0, 2.0], [true, false])
  expect backward.cheapest(dear_misses, Limits { min_precision: 0.9 })?.cutoff == :above_all
}

test "equal costs go to the fewest mistakes, and then to the fewest flagged" {
  expect chosen(Costs { miss: 0, false_alarm: 1 }) == :at_least(0.9)
  expect chosen(Costs { miss: 1, false_alarm: 1 }) == :at_least(0.9)
}

test "the largest costs are told apart by a difference of 1" {
  most = Int.max_value()
  sweep = Sweep.new(six.scores, six.outcomes)
  choice = sweep.cheapest(Costs { miss: most, false_alarm: most - 1 })
  expect choice?.cutoff == :at_least(0.3) and choice?.cost == 2 * i128(most - 1)
}

expect Cost.of(-1) is none and Rate.of(95.0) is none and Rate.of(F64.nan()) is none
expect Rate.of(-1e-300) is none and Rate.of(1.0 + F64.epsilon()) is none

type Small = Int where 0 <= it <= 4

test "the choice is what trying every cutoff in whole numbers gives" (
  draw: BothOutcomes,
  miss: Small,
  false_alarm: Small,
  recall: Tenths,
  precision: Tenths,
  specificity: Tenths,
  max_flagged: u8?,
) {
  cases = draw.cases()
  costs = Costs { miss, false_alarm }
  limits = WholeLimits { recall, precision, specificity, max_flagged }
  expect Sweep.new(cases.scores, cases.outcomes).cheapest(costs, limits.as_limits())
    == cases.cheapest(cases.cutoffs(), costs, limits)
}
