// DeLong's standard errors as the claims state them, from trying every pair of cases. Nothing
// here runs. The code is in variance.stet.

part of cutoffs

// The standard error of a sweep's area, unless it has sampling weights. `positives` and `negatives`
// are its cases written out.
pub spec fn repeats_error(rows: [Row], positives: [F64], negatives: [F64]) -> F64 {
  require rows.size > 0

  error_of(
    squares_by_score(rows[1..], true, positives, negatives),
    positives.size,
    squares_by_score(rows[1..], false, positives, negatives),
    negatives.size,
  )
}

// The standard error of the difference between two scorers' areas.
pub spec fn paired_error(first: [F64], second: [F64], outcomes: [Bool]) -> F64 {
  require first.size == outcomes.size, second.size == outcomes.size

  positives = leads_with(first, second, outcomes, true, outcomes.size)
  negatives = leads_with(first, second, outcomes, false, outcomes.size)
  error_of(squares_of(positives), positives.size, squares_of(negatives), negatives.size)
}

// For each case before `end` that has this outcome, its placement by the first scorer minus its own
// placement by the second.
pub spec fn leads_with(
  first: [F64],
  second: [F64],
  outcomes: [Bool],
  outcome: Bool,
  end: Int,
) -> [Int] {
  require end <= first.size, end <= second.size, end <= outcomes.size

  if end <= 0 { return [] }
  case = end - 1
  earlier = leads_with(first, second, outcomes, outcome, case)
  if outcomes[case] != outcome { return earlier }
  lead = placement_among(first[case], outcome, first, outcomes)
    - placement_among(second[case], outcome, second, outcomes)
  earlier + [lead]
}

pub spec fn placement_among(score: F64, outcome: Bool, scores: [F64], outcomes: [Bool]) -> Int {
  placement_of(
    score,
    outcome,
    scores_with(scores, outcomes, true),
    scores_with(scores, outcomes, false),
  )
}

// Each value's squared distance from their mean.
pub spec fn squares_of(values: [Int]) -> [F64] {
  values.map(value => square_of(value, 1, values.size, values.sum()))
}

// For each row, the squared distances from the mean placement of the cases that have its score and
// this outcome.
pub spec fn squares_by_score(
  rows: [Row],
  outcome: Bool,
  positives: [F64],
  negatives: [F64],
) -> [F64] {
  rows.map(row => square_at(row.cutoff, outcome, positives, negatives))
}

pub spec fn square_at(cutoff: Cutoff, outcome: Bool, positives: [F64], negatives: [F64]) -> F64 {
  :at_least(score) = cutoff else return 0.0
  own = if outcome { positives } else { negatives }
  square_of(
    placement_of(score, outcome, positives, negatives),
    own.count(each => each == score),
    own.size,
    own.sum(each => placement_of(each, outcome, positives, negatives)),
  )
}

// The squared distance of a value from the mean `total / size`, for each of the cases that have it.
// The distance is multiplied by `size`, which makes it a whole number.
pub spec fn square_of(value: Int, cases: Int, size: Int, total: Int) -> F64 {
  distance = float_of(value * size - total)
  float_of(cases) * distance * distance
}

// DeLong's sqrt(S10 / m + S01 / n), for m positive cases and n negative ones.
pub spec fn error_of(positive_squares: [F64], m: Int, negative_squares: [F64], n: Int) -> F64 {
  positives = sum_of(positive_squares).value() / (float_of(m) * float_of(m - 1))
  negatives = sum_of(negative_squares).value() / (float_of(n) * float_of(n - 1))
  (positives + negatives).sqrt() / (2.0 * float_of(m) * float_of(n))
}

// Two neighboring rows give the placement of a score's cases, and how many of them there are.
proof fn square_from_counts(before: Row, after: Row, positives: [F64], negatives: [F64]) {
  require has_no_nan(positives), has_no_nan(negatives)
  require follows(before.cutoff, after.cutoff, positives, negatives)
  require before.counts.are_true(before.cutoff, positives, negatives)
  require after.counts.are_true(after.cutoff, positives, negatives)

  spec a = before.counts
  spec b = after.counts
  spec halves = halves_between(positives, negatives)
  claim identical(
    square_at(after.cutoff, true, positives, negatives),
    square_of(a.correct_rejections + b.correct_rejections, b.hits - a.hits, positives.size, halves),
  )
  claim identical(
    square_at(after.cutoff, false, positives, negatives),
    square_of(a.hits + b.hits, b.false_alarms - a.false_alarms, negatives.size, halves),
  )

  :at_least(score) = after.cutoff else return
  placement_from_counts(before.cutoff, after.cutoff, score, positives, negatives)
  placements_add_up(positives, negatives)
  prove positives.count(each => each == score) == b.hits - a.hits
  prove negatives.count(each => each == score) == b.false_alarms - a.false_alarms
}

// Selecting one outcome's scores keeps the two scorers in step.
proof fn selections_line_up(
  first: [F64],
  second: [F64],
  outcomes: [Bool],
  outcome: Bool,
  end: Int,
) {
  require 0 <= end <= outcomes.size, first.size == outcomes.size, second.size == outcomes.size

  spec leads = leads_with(first, second, outcomes, outcome, end)
  spec a = scores_with(first[..end], outcomes, outcome)
  spec b = scores_with(second[..end], outcomes, outcome)
  claim a.size == leads.size and b.size == leads.size
  claim every i, lead in leads {
    lead
      == placement_among(a[i], outcome, first, outcomes)
        - placement_among(b[i], outcome, second, outcomes)
  }

  claim leads.sum()
    == a.sum(score => placement_among(score, outcome, first, outcomes))
      - b.sum(score => placement_among(score, outcome, second, outcomes))

  if end > 0 {
    selections_line_up(first, second, outcomes, outcome, end - 1)
  }
}

// The two scorers' lists of placements hold each case at the same index, and their differences add
// up to the difference of the areas.
proof fn cases_pair_up(
  first: [F64],
  second: [F64],
  outcomes: [Bool],
  outcome: Bool,
  by_first: [Placement],
  by_second: [Placement],
) {
  require first.size == outcomes.size, second.size == outcomes.size
  require are_placements(by_first, outcome, first, outcomes)
  require are_placements(by_second, outcome, second, outcomes)

  spec leads = leads_with(first, second, outcomes, outcome, outcomes.size)
  claim by_first.size == by_second.size and differences(by_first, by_second) == leads
  claim leads.sum() == halves_of(first, outcomes) - halves_of(second, outcomes)
  claim identical(squares_by_weight(leads, none, :repeats, leads.sum()), squares_of(leads))

  selections_line_up(first, second, outcomes, outcome, outcomes.size)

  // The first scorer's placements add up to its area.
  placements_add_up_among(first, outcomes, outcome)

  // So do the second's.
  placements_add_up_among(second, outcomes, outcome)
}

proof fn placements_add_up_among(scores: [F64], outcomes: [Bool], outcome: Bool) {
  claim scores_with(scores, outcomes, outcome)
      .sum(score => placement_among(score, outcome, scores, outcomes))
    == halves_of(scores, outcomes)

  placements_add_up(scores_with(scores, outcomes, true), scores_with(scores, outcomes, false))
}

spec fn differences(first: [Placement], second: [Placement]) -> [Int] {
  require first.size == second.size

  range_list(0, first.size).map(i => first[i] - second[i])
}

spec fn are_placements(
  placements: [Placement],
  outcome: Bool,
  scores: [F64],
  outcomes: [Bool],
) -> Bool {
  own = scores_with(scores, outcomes, outcome)
  placements.size == own.size and every i, score in own {
    placements[i] == placement_among(score, outcome, scores, outcomes)
  }
}
