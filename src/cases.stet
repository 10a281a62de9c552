// Checks the caller's cases, and splits them by outcome.

part of cutoffs

// Why some cases were refused. A case's index counts from 0.
pub type Problem =
  | sizes_differ(scores: Size, outcomes: Size)
  | weight_count_differs(weights: Size, cases: Size)
  | score_is_nan(index: Size)
  | weight_is_negative(index: Size)
  | total_weight_too_large
  | no_positives
  | no_negatives
  | too_few_cases(positives: Size, negatives: Size)

Problem is Shown {
  fn text(self) -> Text {
    match self {
      :sizes_differ(scores, outcomes) =>
        "the numbers of scores ({scores}) and outcomes ({outcomes}) differ"
      :weight_count_differs(weights, cases) =>
        "the numbers of weights ({weights}) and cases ({cases}) differ"
      :score_is_nan(index) => "the score at index {index} is NaN"
      :weight_is_negative(index) => "the weight at index {index} is negative"
      :total_weight_too_large => "the weights add up to more than {max_total_weight.with_commas()}"
      :no_positives => "no case is positive"
      :no_negatives => "no case is negative"
      :too_few_cases(positives, negatives) => {
        "two cases of each outcome are needed, not {positives} positive and {negatives} negative"
      }
    }
  }
}

// Fails with the first problem that the cases have, in the order of `Problem`. Having too few for
// an estimate isn't one here, since they can still be swept.
fn check_cases(scores: [F64], outcomes: [Bool], weights: [Int]? = none) fails Problem {
  claim if weights is none {
    succeeds == can_be_swept(scores, outcomes)
      and (if fails problem { is_first_problem(problem, scores, outcomes) })
  }

  claim if weights is some(given) { succeeds == can_be_weighed(scores, outcomes, given) }

  // The kind only decides how many cases are too few, so this holds for both.
  claim if weights is some(given) and fails problem {
    every kind: WeightKind {
      is_first_weighted_problem(problem, scores, outcomes, given, kind)
    }
  }

  if scores.size != outcomes.size { fail :sizes_differ(scores.size, outcomes.size) }
  if weights is some(given) and given.size != scores.size {
    fail :weight_count_differs(given.size, scores.size)
  }

  // A NaN is neither above nor below any cutoff. An infinite score, such as a log of odds, is.
  if scores.find_where(score => score.is_nan()) is some(index) { fail :score_is_nan(index) }

  (has_positives, has_negatives) = match weights {
    none => (outcomes.has(true), outcomes.has(false))
    some(given) => {
      totals = add_up_weights(outcomes, given)
      (totals.positives > 0, totals.negatives > 0)
    }
  }

  // Recall would be 0/0 without a positive case, as would the false alarm rate without a negative.
  if not has_positives { fail :no_positives }
  if not has_negatives { fail :no_negatives }
}

// Returns what each outcome weighs, and fails if a weight is negative or the total is too large.
fn add_up_weights(outcomes: [Bool], weights: [Int]) -> Tally fails Problem {
  require outcomes.size == weights.size

  if weights.find_where(weight => weight < 0) is some(index) { fail :weight_is_negative(index) }

  var positives = 0, negatives = 0
  for index, weight in weights {
    invariant positives + negatives == weights[..index].sum() <= max_total_weight

    if weight > max_total_weight - positives - negatives { fail :total_weight_too_large }
    if outcomes[index] { positives += weight } else { negatives += weight }
  }

  Tally { positives, negatives }
}

// Returns the scores of the cases that have this outcome, in the order of the cases. If there are
// weights, it leaves out the cases of weight 0.
fn select_scores(
  scores: [F64],
  outcomes: [Bool],
  outcome: Bool,
  weights: [Int]? = none,
) -> List<F64> {
  require scores.size == outcomes.size
  require if weights is some(given) { given.size == scores.size }
  claim if weights is none {
    identical(result, scores_with(scores, outcomes, outcome))
      and result.size == outcomes.count(each => each == outcome)
  }

  claim if weights is some(given) {
    identical(result, scores_of(cases_with(scores, outcomes, given, outcome)))
  }

  claim if has_no_nan(scores) { has_no_nan(result) }

  var selected = List<F64>()
  for index, score in scores {
    if outcomes[index] != outcome { continue }
    if weights is some(given) and given[index] <= 0 { continue }
    selected.push(score)
  }

  selected
}

pub spec fn can_be_swept(scores: [F64], outcomes: [Bool]) -> Bool {
  scores.size == outcomes.size and has_no_nan(scores) and outcomes.has(true) and outcomes.has(false)
}

// Whether the cases have this problem, and none that comes before it in `Problem`.
pub spec fn is_first_problem(problem: Problem, scores: [F64], outcomes: [Bool]) -> Bool {
  is_usable = scores.size == outcomes.size and has_no_nan(scores)
  positives = outcomes.count(outcome => outcome)
  negatives = outcomes.count(outcome => not outcome)
  match problem {
    :sizes_differ(a, b) => a == scores.size and b == outcomes.size and a != b
    :score_is_nan(index) => {
      index < scores.size == outcomes.size
        and scores[index].is_nan()
        and has_no_nan(scores[..index])
    }
    :no_positives => is_usable and positives == 0
    :no_negatives => is_usable and positives > 0 and negatives == 0
    :too_few_cases(p, n) => is_usable and p == positives and n == negatives and min(p, n) == 1
    :weight_count_differs(_, _) | :weight_is_negative(_) | :total_weight_too_large => false
  }
}

// Whether there are enough good cases to estimate a variance.
pub spec fn can_be_estimated(scores: [F64], outcomes: [Bool]) -> Bool {
  can_be_swept(scores, outcomes)
    and outcomes.count(outcome => outcome) >= 2
    and outcomes.count(outcome => not outcome) >= 2
}

pub spec fn has_no_nan(scores: [F64]) -> Bool {
  every score in scores { not score.is_nan() }
}

// The scores of the cases that have this outcome.
pub spec fn scores_with(scores: [F64], outcomes: [Bool], outcome: Bool) -> [F64] {
  if scores.size == 0 { return [] }
  last = scores.size - 1
  earlier = scores_with(scores[..last], outcomes, outcome)
  if outcomes.get(last) == outcome { earlier + [scores[last]] } else { earlier }
}
