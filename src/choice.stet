// Picks the cheapest cutoff within some limits.

part of cutoffs

// A cost is a whole number in any unit, such as cents, so that rounding never decides which cutoff
// is cheapest. Check one that comes from outside with `Cost.of`.
pub type Cost = Int where it >= 0

// What one mistake of each kind costs.
pub data Costs { miss: Cost, false_alarm: Cost }

pub fn Costs.total(self, counts: Counts) -> i128 {
  i128(@miss) * counts.misses + i128(@false_alarm) * counts.false_alarms
}

// A share, such as 0.95. Check one that comes from outside with `Rate.of`.
pub type Rate = F64 where 0.0 <= it <= 1.0

// A `max_flagged` or `places` that rules nothing out, since no counts flag so many cases and no
// float has so many places. Those two mustn't be optional: a check that fails returns none, which
// would then pass for no limit.
pub const no_limit: Int = (1 << 57) + 1

// A Size, or `no_limit`. Check one that comes from outside with `Size.of`.
pub type MaxFlagged = Int where 0 <= it <= 1 << 56 or it == no_limit

// A Places, or `no_limit`. Check one that comes from outside with `Places.of`.
pub type MaxPlaces = Int where 0 <= it <= 9 or it == no_limit

// A cutoff is permitted if it meets all of these. The defaults rule nothing out.
pub data Limits {
  min_recall: Rate = 0.0,
  min_precision: Rate = 0.0,
  max_false_alarm_rate: Rate = 1.0,
  max_flagged: MaxFlagged = no_limit,
}

// A limit is compared with the rate as `Counts` reports it. So 4 hits out of 5 meet a `min_recall`
// of 0.8, though the float 0.8 is a little over 4/5. Flagging nothing meets any `min_precision`.
pub fn Limits.permits(self, counts: Counts) -> Bool {
  claim result == is_within(counts, self)

  if counts.flagged() > @max_flagged { return false }
  if counts.precision() is some(precision) and precision < @min_precision { return false }
  counts.recall() >= @min_recall and counts.false_alarm_rate() <= @max_false_alarm_rate
}

pub data Choice { cutoff: Cutoff, counts: Counts, cost: i128 }

// Returns the permitted cutoff whose mistakes cost least on these cases, or none if the limits rule
// out every cutoff. Of those that cost the same, it takes the one with the fewest mistakes, and
// then the one that flags the fewest cases.
//
// If you give `places`, only cutoffs with at most that many decimal places are permitted. The
// cutoff then needn't be a score, and it's the highest of those that flag the same cases.
pub fn Sweep.cheapest(
  self,
  costs: Costs,
  limits: Limits = Limits {},
  places: MaxPlaces = no_limit,
) -> Choice? {
  // The choice is permitted, and its counts and its cost are true.
  claim if result is some(choice) {
    choice.counts.are_true(choice.cutoff, @positives, @negatives)
      and is_within(choice.counts, limits)
      and fits(choice.cutoff, places)
      and choice.cost == cost_of(choice.counts, costs)
  }

  // If any cutoff is permitted, there's a choice, and it costs no more.
  claim every cutoff: Cutoff {
    other = @counts_at(cutoff)
    if is_within(other, limits) and fits(cutoff, places) {
      result is some(choice) and choice.cost <= cost_of(other, costs)
    }
  }

  // No mistake is needless, even one that costs nothing.
  claim every cutoff: Cutoff {
    other = @counts_at(cutoff)
    if is_within(other, limits) and fits(cutoff, places) and result is some(choice) {
      not is_plainly_better(other, choice.counts)
    }
  }

  // Without places, the cutoff is `:above_all` or one of the scores.
  claim if places == no_limit and result is some(choice) {
    any row in @rows { identical(row.cutoff, choice.cutoff) }
  }

  // Of the cutoffs that flag the same cases, it's the highest. So flagging nothing is `:above_all`.
  claim if result is some(choice) {
    is_highest(choice.cutoff, choice.counts, places, @positives, @negatives)
  }

  // Equal costs go to the fewest mistakes, and then to the fewest flagged.
  claim every cutoff: Cutoff {
    other = @counts_at(cutoff)
    if is_within(other, limits) and fits(cutoff, places) and result is some(choice) {
      is_no_worse(choice.counts, other, costs)
    }
  }

  var best: Choice? = none
  for at, row in @rows {
    invariant every i in 0..at {
      if is_within(@rows[i].counts, limits) and @cutoff_for(i, places) is not none {
        best is some(choice) and is_no_worse(choice.counts, @rows[i].counts, costs)
      }
    }

    invariant if best is some(choice) {
      at > 0 and choice.counts.flagged() <= @rows[at - 1].counts.flagged()
    }

    // The best so far has its true counts and cost, and the highest cutoff that gives them.
    invariant if best is some(choice) {
      choice.counts.are_true(choice.cutoff, @positives, @negatives)
        and choice.cost == cost_of(choice.counts, costs)
        and fits(choice.cutoff, places)
        and is_highest(choice.cutoff, choice.counts, places, @positives, @negatives)
    }

    if at > 0 {
      proof counts_never_fall(@rows[at - 1].cutoff, row.cutoff, @positives, @negatives)
    }

    if not limits.permits(row.counts) { continue }
    candidate = Choice { cutoff: row.cutoff, counts: row.counts, cost: costs.total(row.counts) }

    // A later row flags no fewer cases, so it has to win on cost or mistakes.
    if best is some(leader) {
      proof winner_is_no_worse(candidate, leader, costs)
    }

    if best is some(leader) and not candidate.beats(leader) { continue }
    best = Choice { ..candidate, cutoff: @cutoff_for(at, places) else continue }
  }

  prove every cutoff: Cutoff {
    other = @counts_at(cutoff)
    if best is some(choice) and is_plainly_better(other, choice.counts) {
      not is_no_worse(choice.counts, other, costs)
    }
  }

  best
}

// Returns the highest cutoff within these places that flags just what this row does, or none if
// no number with so few places lies between the row's score and the next one down.
fn Sweep.cutoff_for(self, at: Int, places: MaxPlaces) -> Cutoff? {
  require 0 <= at < @rows.size
  spec counts = @rows[at].counts
  claim if places == no_limit { result is some(found) and identical(found, @rows[at].cutoff) }
  claim if result is some(found) {
    fits(found, places)
      and counts.are_true(found, @positives, @negatives)
      and is_highest(found, counts, places, @positives, @negatives)
  }

  claim if result is none {
    every other: Cutoff {
      not (fits(other, places) and counts.are_true(other, @positives, @negatives))
    }
  }

  prove every other: Cutoff {
    counts.are_true(other, @positives, @negatives) == @is_in_row(other, at)
  } by {
    counts_tell_the_row(self, other, at)
  }

  cutoff = @rows[at].cutoff
  if places == no_limit { return cutoff }
  :at_least(score) = cutoff else return cutoff
  rounded = Cutoff.at_least(round_down(score, places))
  if @rows.get(at + 1) is some(next) and rounded.covers(next.cutoff) { none } else { rounded }
}

fn Choice.beats(self, other: Choice) -> Bool {
  (@cost, @counts.mistakes()) < (other.cost, other.counts.mistakes())
}

pub spec fn cost_of(counts: Counts, costs: Costs) -> Int {
  counts.misses * costs.miss + counts.false_alarms * costs.false_alarm
}

pub spec fn is_within(counts: Counts, limits: Limits) -> Bool {
  flagged = counts.hits + counts.false_alarms
  negatives = counts.false_alarms + counts.correct_rejections
  F64(counts.hits) / F64(counts.hits + counts.misses) >= limits.min_recall
    and F64(counts.false_alarms) / F64(negatives) <= limits.max_false_alarm_rate
    and (flagged == 0 or F64(counts.hits) / F64(flagged) >= limits.min_precision)
    and flagged <= limits.max_flagged
}

// Whether the cutoff has no more decimal places than were asked for, if any were.
pub spec fn fits(cutoff: Cutoff, places: MaxPlaces) -> Bool {
  if cutoff is :at_least(lowest) and places != no_limit { has_places(lowest, places) } else { true }
}

// Whether no higher cutoff fits the places and has these counts. None is higher than `:above_all`.
pub spec fn is_highest(
  cutoff: Cutoff,
  counts: Counts,
  places: MaxPlaces,
  positives: [F64],
  negatives: [F64],
) -> Bool {
  :at_least(lowest) = cutoff else return true
  every other: Cutoff {
    if fits(other, places) and counts.are_true(other, positives, negatives) { other.flags(lowest) }
  }
}

// Whether `a` is as good as `b` by cost, then by mistakes, and then by how many cases it flags.
pub spec fn is_no_worse(a: Counts, b: Counts, costs: Costs) -> Bool {
  (cost_of(a, costs), a.misses + a.false_alarms, a.hits + a.false_alarms)
    <= (cost_of(b, costs), b.misses + b.false_alarms, b.hits + b.false_alarms)
}

// Whether `a` has fewer mistakes of one kind than `b`, and no more of the other.
pub spec fn is_plainly_better(a: Counts, b: Counts) -> Bool {
  (a.misses < b.misses and a.false_alarms <= b.false_alarms)
    or (a.false_alarms < b.false_alarms and a.misses <= b.misses)
}

proof fn winner_is_no_worse(later: Choice, leader: Choice, costs: Costs) {
  require later.cost == cost_of(later.counts, costs), leader.cost == cost_of(leader.counts, costs)
  require leader.counts.flagged() <= later.counts.flagged()
  claim if later.beats(leader) {
    is_no_worse(later.counts, leader.counts, costs)
  } else {
    is_no_worse(leader.counts, later.counts, costs)
  }
}

// Whether the cutoff flags this row's score, and not the next row's.
spec fn Sweep.is_in_row(self, cutoff: Cutoff, at: Int) -> Bool {
  0 <= at < @rows.size
    and cutoff.covers(@rows[at].cutoff)
    and (at + 1 == @rows.size or not cutoff.covers(@rows[at + 1].cutoff))
}

proof fn counts_tell_the_row(sweep: Sweep, cutoff: Cutoff, at: Int) {
  require 0 <= at < sweep.rows.size

  spec row = sweep.rows[at]
  claim row.counts.are_true(cutoff, sweep.positives, sweep.negatives) == sweep.is_in_row(cutoff, at)

  equal_counts_flag_alike(cutoff, row.cutoff, sweep.positives)
  equal_counts_flag_alike(cutoff, row.cutoff, sweep.negatives)
  if at > 0 {
    prove follows(sweep.rows[at - 1].cutoff, row.cutoff, sweep.positives, sweep.negatives)
  }

  if at + 1 < sweep.rows.size {
    prove follows(row.cutoff, sweep.rows[at + 1].cutoff, sweep.positives, sweep.negatives)
  }
}

// One of two cutoffs flags all that the other does, so they can't flag as many but different ones.
proof fn equal_counts_flag_alike(a: Cutoff, b: Cutoff, scores: [F64]) {
  claim (flagged_among(scores, a) == flagged_among(scores, b))
    == every score in scores { a.flags(score) == b.flags(score) }
}
