// Laws that start from the caller's own lists, so that they don't rest on how a Sweep describes
// its cases. This file is only here for its proofs, and users can't import it.

import ./cutoffs { Costs, Counts, Cutoff, Limits, MaxPlaces, Places, Sweep, WeightKind }

// No cutoff separates tied scores, or flags a case while it passes over a higher one.
pub proof fn ties_stay_together(cutoff: Cutoff, a: F64, b: F64) {
  claim if a == b { cutoff.flags(a) == cutoff.flags(b) }
  claim if a > b and cutoff.flags(b) { cutoff.flags(a) }
}

// The counts at a cutoff are what you get by going through the cases one at a time.
pub proof fn every_case_is_counted(scores: [F64], outcomes: [Bool], lowest: F64) {
  claim if Sweep.new(scores, outcomes) returns sweep {
    counts = sweep.counts_at(:at_least(lowest))
    cases = range_list(0, scores.size)
    counts.hits == cases.count(i => outcomes[i] and scores[i] >= lowest)
      and counts.misses == cases.count(i => outcomes[i] and not (scores[i] >= lowest))
      and counts.false_alarms == cases.count(i => not outcomes[i] and scores[i] >= lowest)
      and counts.correct_rejections
        == cases.count(i => not outcomes[i] and not (scores[i] >= lowest))
  }

  if scores.size == outcomes.size {
    selection_keeps_counts(scores, outcomes, true, lowest, scores.size)
    selection_keeps_counts(scores, outcomes, false, lowest, scores.size)
  }
}

// The choice makes no mistake that a permitted cutoff avoids for free, even one that costs nothing.
pub proof fn no_mistake_is_needless(
  sweep: Sweep,
  costs: Costs,
  limits: Limits,
  places: MaxPlaces,
  cutoff: Cutoff,
) {
  spec other = sweep.counts_at(cutoff)
  claim if cutoffs.is_within(other, limits) and cutoffs.fits(cutoff, places) {
    sweep.cheapest(costs, limits, places) is some(choice)
      and not cutoffs.is_plainly_better(other, choice.counts)
  }
}

// A limit that the caller leaves out rules nothing out.
pub proof fn default_limits_permit_everything(counts: Counts) { claim Limits {}.permits(counts) }

// A caller who sets no limits is never denied the cheapest cutoff.
pub proof fn no_limits_give_the_cheapest(sweep: Sweep, costs: Costs, cutoff: Cutoff) {
  spec other = sweep.counts_at(cutoff)
  claim sweep.cheapest(costs) is some(choice)
    and choice.cost <= other.misses * costs.miss + other.false_alarms * costs.false_alarm

  default_limits_permit_everything(other)
}

// Nor is one who only asks for some places: there's always a choice, and it has no more.
pub proof fn places_alone_give_a_choice(sweep: Sweep, costs: Costs, places: Places) {
  claim sweep.cheapest(costs, places: places) is some(choice)
    and cutoffs.fits(choice.cutoff, places)

  default_limits_permit_everything(sweep.counts_at(:above_all))
}

// Asking for places that the scores already keep to changes nothing.
pub proof fn enough_places_change_nothing(
  sweep: Sweep,
  costs: Costs,
  limits: Limits,
  places: Places,
) {
  require every score in sweep.positives { cutoffs.has_places(score, places) }
  require every score in sweep.negatives { cutoffs.has_places(score, places) }

  spec asked = sweep.cheapest(costs, limits, places)
  spec usual = sweep.cheapest(costs, limits)
  claim asked == usual

  if asked is some(x) { prove sweep.counts_at(x.cutoff) == x.counts }

  if usual is some(y) { rows_have_places(sweep, places) }
}

// With either kind of weight, a sweep answers as the unweighted sweep of the cases written out.
pub proof fn weights_are_cases_written_out(
  scores: [F64],
  outcomes: [Bool],
  weights: [Int],
  kind: WeightKind,
  all_scores: [F64],
  all_outcomes: [Bool],
  costs: Costs,
  limits: Limits,
  places: MaxPlaces,
) {
  require scores.size == weights.size, outcomes.size == weights.size
  require identical(all_scores, repeated(scores, weights))
  require all_outcomes == repeated(outcomes, weights)
  claim if Sweep.weighted(scores, outcomes, weights, kind) returns a
      and Sweep.new(all_scores, all_outcomes) returns b {
    a.rows == b.rows
      and (if a.area() returns x and b.area() returns y { x == y })
      and a.roc_curve() == b.roc_curve()
      and a.precision_recall_curve() == b.precision_recall_curve()
      and a.cheapest(costs, limits, places) == b.cheapest(costs, limits, places)
  }

  if Sweep.weighted(scores, outcomes, weights, kind) returns a
      and Sweep.new(all_scores, all_outcomes) returns b {
    selection_keeps_repeats(scores, outcomes, weights, true, weights.size)
    selection_keeps_repeats(scores, outcomes, weights, false, weights.size)
    rows_are_determined(a, b)
    curves_are_determined(a, b)
    choice_is_determined(a, b, costs, limits, places)
  }
}

// Without weights, an outcome is worth its number of cases.
pub proof fn cases_are_worth_their_number(scores: [F64], outcomes: [Bool]) {
  claim if Sweep.new(scores, outcomes) returns sweep {
    worth = sweep.effective_cases()
    worth.positives == F64(outcomes.count(outcome => outcome))
      and worth.negatives == F64(outcomes.count(outcome => not outcome))
  }
}

// With weights, its worth goes by their kind, and by its own cases of weight above 0.
pub proof fn weights_decide_the_worth(
  scores: [F64],
  outcomes: [Bool],
  weights: [Int],
  kind: WeightKind,
) {
  spec positives = cutoffs.cases_with(scores, outcomes, weights, true)
  spec negatives = cutoffs.cases_with(scores, outcomes, weights, false)
  claim if Sweep.weighted(scores, outcomes, weights, kind) returns sweep {
    worth = sweep.effective_cases()
    match kind {
      :repeats => worth.positives == cutoffs.float_of(cutoffs.weight_of(positives))
        and worth.negatives == cutoffs.float_of(cutoffs.weight_of(negatives))
      :sampling => cutoffs.is_worth(worth.positives, positives)
        and cutoffs.is_worth(worth.negatives, negatives)
    }
  }
}

// Each item, as many times as its weight.
pub spec fn repeated<T: Exact>(items: [T], weights: [Int]) -> [T] {
  require items.size == weights.size

  if items.size == 0 { return [] }
  last = items.size - 1
  repeated(items[..last], weights[..last]) + cutoffs.copies(items[last], weights[last])
}

proof fn selection_keeps_counts(
  scores: [F64],
  outcomes: [Bool],
  outcome: Bool,
  lowest: F64,
  size: Int,
) {
  require 0 <= size <= scores.size, scores.size == outcomes.size

  spec selected = cutoffs.scores_with(scores[..size], outcomes, outcome)
  spec flagged = cutoffs.flagged_among(selected, :at_least(lowest))
  claim flagged == range_list(0, size).count(i => outcomes[i] == outcome and scores[i] >= lowest)
  claim selected.size - flagged
    == range_list(0, size).count(i => outcomes[i] == outcome and not (scores[i] >= lowest))

  if size > 0 {
    selection_keeps_counts(scores, outcomes, outcome, lowest, size - 1)
  }
}

// Writing the cases out and then selecting an outcome is the same as selecting it first.
proof fn selection_keeps_repeats(
  scores: [F64],
  outcomes: [Bool],
  weights: [Int],
  outcome: Bool,
  end: Int,
) {
  require 0 <= end <= weights.size, scores.size == weights.size, outcomes.size == weights.size
  require every weight in weights { weight < 1 << 63 }

  spec all_scores = repeated(scores[..end], weights[..end])
  spec all_outcomes = repeated(outcomes[..end], weights[..end])
  claim all_scores.size == all_outcomes.size
  claim identical(
    cutoffs.scores_with(all_scores, all_outcomes, outcome),
    cutoffs.written_out(cutoffs.cases_with(scores[..end], outcomes, weights, outcome)),
  )

  if end == 0 { return }
  last = end - 1
  selection_keeps_repeats(scores, outcomes, weights, outcome, last)
  selection_keeps_copies(
    repeated(scores[..last], weights[..last]),
    repeated(outcomes[..last], weights[..last]),
    scores[last],
    outcomes[last],
    weights[last],
    outcome,
  )
}

proof fn selection_keeps_copies(
  scores: [F64],
  outcomes: [Bool],
  score: F64,
  own: Bool,
  count: Int,
  outcome: Bool,
) {
  require scores.size == outcomes.size
  decreases max(count, 0)

  spec all_scores = scores + cutoffs.copies(score, count)
  spec all_outcomes = outcomes + cutoffs.copies(own, count)
  claim identical(
    cutoffs.scores_with(all_scores, all_outcomes, outcome),
    cutoffs.scores_with(scores, outcomes, outcome)
      + cutoffs.copies(score, if own == outcome { count } else { 0 }),
  )

  if count <= 0 { return }
  selection_keeps_copies(scores, outcomes, score, own, count - 1, outcome)
  later_outcomes_are_ignored(
    scores + cutoffs.copies(score, count - 1),
    outcomes + cutoffs.copies(own, count - 1),
    all_outcomes,
    outcome,
  )
}

proof fn later_outcomes_are_ignored(scores: [F64], outcomes: [Bool], more: [Bool], outcome: Bool) {
  require scores.size <= outcomes.size, outcomes.is_prefix_of(more)
  claim identical(
    cutoffs.scores_with(scores, more, outcome),
    cutoffs.scores_with(scores, outcomes, outcome),
  )
}

spec fn have_same_cases(a: Sweep, b: Sweep) -> Bool {
  identical(a.positives, b.positives) and identical(a.negatives, b.negatives)
}

// There's only one way to sweep some cases.
proof fn rows_are_determined(a: Sweep, b: Sweep) {
  require have_same_cases(a, b)
  claim a.rows == b.rows

  prove every i in 0..min(a.rows.size, b.rows.size) { a.rows[i].cutoff == b.rows[i].cutoff } by {
    if i > 0 {
      next_is_determined(
        a.rows[i - 1].cutoff,
        a.rows[i].cutoff,
        b.rows[i - 1].cutoff,
        b.rows[i].cutoff,
        a.positives,
        a.negatives,
      )
    }
  }

  prove a.rows.size == b.rows.size
  prove every i, row in a.rows { row.counts == b.rows[i].counts } by {
    equal_cutoffs_count_alike(row.cutoff, b.rows[i].cutoff, a.positives)
    equal_cutoffs_count_alike(row.cutoff, b.rows[i].cutoff, a.negatives)
  }
}

proof fn next_is_determined(
  a: Cutoff,
  after_a: Cutoff,
  b: Cutoff,
  after_b: Cutoff,
  positives: [F64],
  negatives: [F64],
) {
  require cutoffs.follows(a, after_a, positives, negatives)
  require cutoffs.follows(b, after_b, positives, negatives)
  claim if a == b { after_a == after_b }
}

proof fn equal_cutoffs_count_alike(a: Cutoff, b: Cutoff, scores: [F64]) {
  require a == b
  claim cutoffs.flagged_among(scores, a) == cutoffs.flagged_among(scores, b)
}

proof fn curves_are_determined(a: Sweep, b: Sweep) {
  require have_same_cases(a, b), a.rows == b.rows
  claim a.roc_curve() == b.roc_curve()
  claim a.precision_recall_curve() == b.precision_recall_curve()
}

proof fn choice_is_determined(a: Sweep, b: Sweep, costs: Costs, limits: Limits, places: MaxPlaces) {
  require have_same_cases(a, b), a.rows == b.rows

  spec of_a = a.cheapest(costs, limits, places)
  spec of_b = b.cheapest(costs, limits, places)
  claim of_a == of_b

  if of_a is some(x) { prove b.counts_at(x.cutoff) == x.counts }

  if of_a is some(x) and of_b is some(y) {
    // Each is no worse than the other, so they have the same counts, and each is the highest that
    // does.
    prove x.counts == y.counts
  }
}

// A row's cutoff equals some case's score, so it has as few places.
proof fn rows_have_places(sweep: Sweep, places: Places) {
  require every score in sweep.positives { cutoffs.has_places(score, places) }
  require every score in sweep.negatives { cutoffs.has_places(score, places) }
  claim every row in sweep.rows { cutoffs.fits(row.cutoff, places) }

  prove every i, row in sweep.rows { cutoffs.fits(row.cutoff, places) } by {
    if i > 0 and row.cutoff is :at_least(lowest) {
      member_has_places(sweep.positives, lowest, places)
      member_has_places(sweep.negatives, lowest, places)
    }
  }
}

proof fn member_has_places(scores: [F64], number: F64, places: Places) {
  require every score in scores { cutoffs.has_places(score, places) }
  claim if (any score in scores { score == number }) { cutoffs.has_places(number, places) }

  if scores.find_where(score => score == number) is some(at) {
    prove cutoffs.has_places(scores[at], places)
  }
}
