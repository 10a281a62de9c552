// What the claims in choice.stet mean by permitted and cheapest, and the steps of their proofs.
// Nothing here runs.

part of cutoffs

pub spec fn cost_of(counts: Counts, costs: Costs) -> Int {
  counts.misses * costs.miss + counts.false_alarms * costs.false_alarm
}

pub spec fn is_within(counts: Counts, limits: Limits) -> Bool {
  flagged = counts.hits + counts.false_alarms
  negatives = counts.false_alarms + counts.correct_rejections
  F64(counts.hits) / F64(counts.hits + counts.misses) >= limits.min_recall
    and F64(counts.false_alarms) / F64(negatives) <= limits.max_false_alarm_rate
    and (flagged == 0 or F64(counts.hits) / F64(flagged) >= limits.min_precision)
    and flagged <= limits.max_flagged
}

// Whether the cutoff has no more decimal places than were asked for, if any were.
pub spec fn fits(cutoff: Cutoff, places: MaxPlaces) -> Bool {
  if cutoff is :at_least(lowest) and places != no_limit { has_places(lowest, places) } else { true }
}

// Whether no higher cutoff fits the places and has these counts. None is higher than `:above_all`.
pub spec fn is_highest(
  cutoff: Cutoff,
  counts: Counts,
  places: MaxPlaces,
  positives: [F64],
  negatives: [F64],
) -> Bool {
  :at_least(lowest) = cutoff else return true
  every other: Cutoff {
    if fits(other, places) and counts.are_true(other, positives, negatives) { other.flags(lowest) }
  }
}

// Whether `a` is as good as `b` by cost, then by mistakes, and then by how many cases it flags.
pub spec fn is_no_worse(a: Counts, b: Counts, costs: Costs) -> Bool {
  (cost_of(a, costs), a.misses + a.false_alarms, a.hits + a.false_alarms)
    <= (cost_of(b, costs), b.misses + b.false_alarms, b.hits + b.false_alarms)
}

// Whether `a` has fewer mistakes of one kind than `b`, and no more of the other.
pub spec fn is_plainly_better(a: Counts, b: Counts) -> Bool {
  (a.misses < b.misses and a.false_alarms <= b.false_alarms)
    or (a.false_alarms < b.false_alarms and a.misses <= b.misses)
}

// Whether `best` is the choice among the rows before `end`, or none if they have no permitted
// cutoff.
spec fn Sweep.is_best_before(
  self,
  end: Int,
  best: Choice?,
  costs: Costs,
  limits: Limits,
  places: MaxPlaces,
) -> Bool {
  require 0 <= end <= @rows.size

  (every i in 0..end {
    if is_within(@rows[i].counts, limits) and @cutoff_for(i, places) is not none {
      best is some(choice) and is_no_worse(choice.counts, @rows[i].counts, costs)
    }
  })
    and (if best is some(choice) {
      end > 0
        and choice.counts.flagged() <= @rows[end - 1].counts.flagged()
        and choice.counts.are_true(choice.cutoff, @positives, @negatives)
        and choice.cost == cost_of(choice.counts, costs)
        and is_within(choice.counts, limits)
        and fits(choice.cutoff, places)
        and is_highest(choice.cutoff, choice.counts, places, @positives, @negatives)
        and (places != no_limit or any row in @rows { identical(row.cutoff, choice.cutoff) })
    })
}

proof fn flagged_never_falls(sweep: Sweep, at: Int) {
  require 0 <= at < sweep.rows.size
  claim if at > 0 {
    sweep.rows[at - 1].counts.flagged() <= sweep.rows[at].counts.flagged()
  }

  if at == 0 { return }
  counts_never_fall(
    sweep.rows[at - 1].cutoff,
    sweep.rows[at].cutoff,
    sweep.positives,
    sweep.negatives,
  )
}

// Whether the cutoff flags this row's score, and not the next row's.
spec fn Sweep.is_in_row(self, cutoff: Cutoff, at: Int) -> Bool {
  0 <= at < @rows.size
    and cutoff.covers(@rows[at].cutoff)
    and (at + 1 == @rows.size or not cutoff.covers(@rows[at + 1].cutoff))
}

proof fn counts_tell_the_row(sweep: Sweep, cutoff: Cutoff, at: Int) {
  require 0 <= at < sweep.rows.size

  spec row = sweep.rows[at]
  claim row.counts.are_true(cutoff, sweep.positives, sweep.negatives) == sweep.is_in_row(cutoff, at)

  equal_counts_flag_alike(cutoff, row.cutoff, sweep.positives)
  equal_counts_flag_alike(cutoff, row.cutoff, sweep.negatives)
  if at > 0 {
    prove follows(sweep.rows[at - 1].cutoff, row.cutoff, sweep.positives, sweep.negatives)
  }

  if at + 1 < sweep.rows.size {
    prove follows(row.cutoff, sweep.rows[at + 1].cutoff, sweep.positives, sweep.negatives)
  }
}

// One of two cutoffs flags all that the other does, so they can't flag as many but different ones.
proof fn equal_counts_flag_alike(a: Cutoff, b: Cutoff, scores: [F64]) {
  claim (flagged_among(scores, a) == flagged_among(scores, b))
    == every score in scores { a.flags(score) == b.flags(score) }
}
