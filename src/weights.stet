// Sweeps cases that each stand for many, without writing them out.

part of cutoffs

// What a case's weight means. The kinds give the same counts, and differ in their uncertainty.
pub type WeightKind =
  | repeats   // That many such cases were really seen.
  | sampling  // One case was seen, and stands for that many.

// The most that all the cases' weights may add up to.
pub const max_total_weight = 1_000_000_000_000

// Sweeps the cases as if each were written out as many times as its weight, which is from 0 up.
// This takes O(n log n) time for n cases, whatever their weights.
pub fn Sweep.weighted(scores: [F64], outcomes: [Bool], weights: [Int], kind: WeightKind) -> Sweep
    fails Problem {
  check_weighted_cases(scores, outcomes, weights)
  var positives = select_cases(scores, outcomes, weights, true)
  var negatives = select_cases(scores, outcomes, weights, false)
  spec all_positives = written_out(positives)
  spec all_negatives = written_out(negatives)
  positives.sort_by(case => case.score)
  negatives.sort_by(case => case.score)
  rows = sweep_weighted(positives, negatives)
  Sweep {
    rows,
    sample: if kind is :sampling { Sample { positives, negatives } } else { none },
    positives: proof_only(all_positives),
    negatives: proof_only(all_negatives),
  }
}

fn check_weighted_cases(scores: [F64], outcomes: [Bool], weights: [Int]) fails Problem {
  if scores.size != outcomes.size { fail :sizes_differ(scores.size, outcomes.size) }
  if weights.size != scores.size { fail :weight_count_differs(weights.size, scores.size) }
  if scores.find_where(score => score.is_nan()) is some(index) { fail :score_is_nan(index) }
  if weights.find_where(weight => weight < 0) is some(index) { fail :weight_is_negative(index) }

  var positives = 0, negatives = 0
  for index, weight in weights {
    if weight > max_total_weight - positives - negatives { fail :total_weight_too_large }
    if outcomes[index] { positives += weight } else { negatives += weight }
  }

  if positives == 0 { fail :no_positives }
  if negatives == 0 { fail :no_negatives }
}

// A case that counts for something.
pub data WeightedCase { score: F64, weight: Int } where weight > 0

// The cases that were seen, if their weights are sampling weights.
pub data Sample { positives: List<WeightedCase>, negatives: List<WeightedCase> }

// Returns the cases that have this outcome and a weight above 0, in the order given.
fn select_cases(
  scores: [F64],
  outcomes: [Bool],
  weights: [Int],
  outcome: Bool,
) -> List<WeightedCase> {
  require scores.size == outcomes.size, scores.size == weights.size

  var selected = List<WeightedCase>()
  for index, score in scores {
    weight = weights[index]
    if outcomes[index] == outcome and weight > 0 { selected.push(WeightedCase { score, weight }) }
  }

  selected
}

// Sweeps two ascending lists as if each case were one, and then weighs each row. The cases that a
// row doesn't flag are the first ones of each list.
fn sweep_weighted(positives: [WeightedCase], negatives: [WeightedCase]) -> List<Row> {
  require positives.size > 0, negatives.size > 0

  var rows = sweep_sorted(positives.map(case => case.score), negatives.map(case => case.score))
  first_positives = running_weights(positives)
  first_negatives = running_weights(negatives)
  for edit row in rows {
    misses = first_positives[row.counts.misses]
    correct_rejections = first_negatives[row.counts.correct_rejections]
    hits = first_positives[positives.size] - misses
    false_alarms = first_negatives[negatives.size] - correct_rejections
    row.counts = Counts { hits, misses, false_alarms, correct_rejections }
  }

  rows
}

// Returns the weight of the first n cases, for each n from 0 to all of them.
fn running_weights(cases: [WeightedCase]) -> List<Size> {
  var totals: List<Size> = [0]
  for at, case in cases { totals.push(totals[at] + case.weight) }
  totals
}

// Each case's score, as many times as its weight.
pub spec fn written_out(cases: [WeightedCase]) -> [F64] {
  last = cases.last() else return []
  written_out(cases[..cases.size - 1]) + range_list(0, last.weight).map(_ => last.score)
}
