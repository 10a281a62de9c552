// Slow, obvious answers that call none of the package's code.

import cutoffs { Choice, Costs, Counts, Cutoff, Limits, no_limit }

pub data Cases { scores: List<F64>, outcomes: List<Bool> }

pub fn Cases.counts_at(self, cutoff: Cutoff) -> Counts {
  var hits = 0, misses = 0, false_alarms = 0, correct_rejections = 0
  for index, score in @scores {
    is_flagged = cutoff is :at_least(lowest) and lowest <= score
    match (@outcomes[index], is_flagged) {
      (true, true) => hits += 1
      (true, false) => misses += 1
      (false, true) => false_alarms += 1
      (false, false) => correct_rejections += 1
    }
  }

  Counts { hits, misses, false_alarms, correct_rejections }
}

// Every distinct cutoff, from the strictest down.
pub fn Cases.cutoffs(self) -> List<Cutoff> {
  var distinct = List<F64>()
  for score in @scores {
    if not distinct.any(seen => seen == score) { distinct.push(score) }
  }

  distinct.sort_with((a, b) => a > b)
  [Cutoff.above_all] + distinct.map(score => Cutoff.at_least(score))
}

pub type Tenths = Int where 0 <= it <= 10

// Limits that the model can test in whole numbers. The first three are floors.
pub data WholeLimits {
  recall: Tenths = 0,
  precision: Tenths = 0,
  specificity: Tenths = 0,
  max_flagged: u8? = none,
}

// The same limits, as the package takes them.
pub fn WholeLimits.as_limits(self) -> Limits {
  Limits {
    min_recall: F64(@recall) / 10.0,
    min_precision: F64(@precision) / 10.0,
    max_false_alarm_rate: F64(10 - @specificity) / 10.0,
    max_flagged: if @max_flagged is some(most) { Int(most) } else { no_limit },
  }
}

// Tries each of these cutoffs. Equal costs go to the fewest mistakes, and then to the one that's
// listed first.
pub fn Cases.cheapest(self, candidates: [Cutoff], costs: Costs, limits: WholeLimits) -> Choice? {
  var permitted = List<Choice>()
  for cutoff in candidates {
    counts = @counts_at(cutoff)
    Counts { hits, misses, false_alarms, correct_rejections } = counts
    if 10 * hits < limits.recall * (hits + misses) { continue }
    if 10 * hits < limits.precision * (hits + false_alarms) { continue }
    if 10 * correct_rejections < limits.specificity * (false_alarms + correct_rejections) {
      continue
    }

    if limits.max_flagged is some(most) and hits + false_alarms > most { continue }
    cost = costs.miss * misses + costs.false_alarm * false_alarms
    permitted.push(Choice { cutoff, counts, cost })
  }

  permitted.sort_by(choice => (choice.cost, choice.counts.misses + choice.counts.false_alarms))
  permitted.first()
}

pub fn Cases.scores_with(self, outcome: Bool) -> List<F64> {
  var selected = List<F64>()
  for index, score in @scores {
    if @outcomes[index] == outcome { selected.push(score) }
  }

  selected
}

pub fn Cases.weights_with(self, outcome: Bool, weights: [Int]) -> List<Int> {
  List.filled_by(weights.size, i => i).filter(i => @outcomes[i] == outcome).map(i => weights[i])
}

// How many cases these sampling weights are worth, by the formula in README.md.
pub fn worth(weights: [Int]) -> F64 {
  var squares = 0.0
  for weight in weights { squares += F64(weight).powi(2) }
  F64(weights.sum()).powi(2) / squares
}

// Repeats each case as many times as its weight.
pub fn Cases.written_out(self, weights: [Int]) -> Cases {
  var all = Cases { scores: [], outcomes: [] }
  for index, weight in weights {
    all.scores.grow_by(weight, @scores[index])
    all.outcomes.grow_by(weight, @outcomes[index])
  }

  all
}

// DeLong's covariance of two scorers' areas, by the paper's formulas. Pass one scorer twice for its
// variance.
pub fn covariance(a: Cases, b: Cases) -> F64 {
  var total = 0.0
  for outcome in [true, false] {
    xs = a.components(outcome)
    ys = b.components(outcome)
    products = List.filled_by(xs.size, i => (xs[i] - mean(xs)) * (ys[i] - mean(ys)))
    total += mean(products) / F64(xs.size - 1)
  }

  total
}

// The variance of one area minus another under sampling weights, by the formula in NOTES.md. With
// no second scorer, it's the variance of the first one's area.
pub fn sampling_variance(first: Cases, second: Cases?, weights: [Int]) -> F64 {
  var variance = 0.0
  for outcome in [true, false] {
    own = List
      .filled_by(weights.size, i => i)
      .filter(i => first.outcomes[i] == outcome and weights[i] > 0)
    shares = own.map(i => first.share(i, weights) - (second.map(b => b.share(i, weights)) else 0.0))
    total = F64(own.sum(i => weights[i]))
    var area = 0.0, squares = 0.0
    for at, i in own { area += F64(weights[i]) * shares[at] / total }
    for at, i in own {
      squares += (F64(weights[i]) * (shares[at] - area) / total).powi(2)
    }

    variance += F64(own.size) / F64(own.size - 1) * squares
  }

  variance
}

// The share of the other outcome's weight that this case is correctly ordered with.
fn Cases.share(self, case: Int, weights: [Int]) -> F64 {
  var ordered = 0.0, all = 0.0
  for other, score in @scores {
    if @outcomes[other] == @outcomes[case] { continue }
    weight = F64(weights[other])
    all += weight
    if @scores[case] == score {
      ordered += weight / 2.0
    } else if (@scores[case] > score) == @outcomes[case] {
      ordered += weight
    }
  }

  ordered / all
}

// For each case that has this outcome, the share of its pairs that are correctly ordered.
fn Cases.components(self, outcome: Bool) -> List<F64> {
  @scores_with(outcome).map(own => mean(@scores_with(not outcome).map(other => {
    if own == other { 0.5 } else if (own > other) == outcome { 1.0 } else { 0.0 }
  })))
}

fn mean(xs: [F64]) -> F64 {
  var total = 0.0
  for x in xs { total += x }
  total / F64(xs.size)
}

// Whether the number is the same once it's written out with this many places and read back.
pub fn reads_back(number: F64, places: Int) -> Bool {
  not number.is_finite() or number.to_fixed(places).to_float() == number
}

// Rounds down by dropping digits from the shortest decimal that reads as the number.
pub fn drop_digits(number: F64, places: Int) -> F64 {
  (digits, exponent) = number.decimal_digits() else return number
  var kept = digits, scale = exponent
  while scale < -places {
    kept = kept.floor_div(10)
    scale += 1
  }

  F64.from_decimal(kept, scale)
}
