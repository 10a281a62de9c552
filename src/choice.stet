// Picks the cheapest cutoff within some limits.

part of cutoffs

// A cost is a whole number in any unit, such as cents, so that rounding never decides which cutoff
// is cheapest. Check one that comes from outside with `Cost.of`.
pub type Cost = Int where it >= 0

// What one mistake of each kind costs.
pub data Costs { miss: Cost, false_alarm: Cost }

pub fn Costs.total(self, counts: Counts) -> i128 {
  i128(@miss) * counts.misses + i128(@false_alarm) * counts.false_alarms
}

// A share, such as 0.95. Check one that comes from outside with `Rate.of`.
pub type Rate = F64 where 0.0 <= it <= 1.0

// A `max_flagged` or `places` that rules nothing out. Hits and false alarms are each a Size, of at
// most 2^56, so this is one more than any counts can flag. No float has so many places either.
//
// Those two mustn't be optional: a check that fails returns none, which would then pass for no
// limit. Saved limits hold this number, so it mustn't change.
pub const no_limit: Int = (1 << 57) + 1

// A Size, or `no_limit`. Check one that comes from outside with `Size.of`.
pub type MaxFlagged = Int where 0 <= it <= 1 << 56 or it == no_limit

// A Places, or `no_limit`. Check one that comes from outside with `Places.of`.
pub type MaxPlaces = Int where Places.of(it) is not none or it == no_limit

// A cutoff is permitted if it meets all of these. The defaults rule nothing out.
pub data Limits {
  min_recall: Rate = 0.0,
  min_precision: Rate = 0.0,
  max_false_alarm_rate: Rate = 1.0,
  max_flagged: MaxFlagged = no_limit,
}

// A limit is compared with the rate as `Counts` reports it. So 4 hits out of 5 meet a `min_recall`
// of 0.8, though the float 0.8 is a little over 4/5. Flagging nothing meets any `min_precision`.
pub fn Limits.permits(self, counts: Counts) -> Bool {
  claim result == is_within(counts, self)

  if counts.flagged() > @max_flagged { return false }
  if counts.precision() is some(precision) and precision < @min_precision { return false }
  counts.recall() >= @min_recall and counts.false_alarm_rate() <= @max_false_alarm_rate
}

pub data Choice { cutoff: Cutoff, counts: Counts, cost: i128 }

// Returns the permitted cutoff whose mistakes cost least on these cases, or none if the limits rule
// out every cutoff. Of those that cost the same, it takes the one with the fewest mistakes, and
// then the one that flags the fewest cases.
//
// If you give `places`, only cutoffs with at most that many decimal places are permitted. The
// cutoff then needn't be a score, and it's the highest of those that flag the same cases.
pub fn Sweep.cheapest(
  self,
  costs: Costs,
  limits: Limits = Limits {},
  places: MaxPlaces = no_limit,
) -> Choice? {
  // The choice is permitted, and its counts and its cost are true.
  claim if result is some(choice) {
    choice.counts.are_true(choice.cutoff, @positives, @negatives)
      and is_within(choice.counts, limits)
      and fits(choice.cutoff, places)
      and choice.cost == cost_of(choice.counts, costs)
  }

  // If any cutoff is permitted, there's a choice. It costs no more, and equal costs go to the
  // fewest mistakes and then to the fewest flagged. proved.stet shows that no mistake is then
  // needless.
  claim every cutoff: Cutoff {
    other = @counts_at(cutoff)
    if is_within(other, limits) and fits(cutoff, places) {
      result is some(choice)
        and choice.cost <= cost_of(other, costs)
        and is_no_worse(choice.counts, other, costs)
    }
  }

  // Of the cutoffs that flag the same cases, it's the highest. So flagging nothing is `:above_all`,
  // and without places any other cutoff is one of the scores.
  claim if result is some(choice) {
    is_highest(choice.cutoff, choice.counts, places, @positives, @negatives)
      and (places != no_limit or any row in @rows { identical(row.cutoff, choice.cutoff) })
  }

  var best: Choice? = none
  for at, row in @rows {
    invariant @is_best_before(at, best, costs, limits, places)

    proof flagged_never_falls(self, at)
    if not limits.permits(row.counts) { continue }

    // A later row flags no fewer cases, so it has to win on cost or mistakes.
    candidate = Choice { cutoff: row.cutoff, counts: row.counts, cost: costs.total(row.counts) }
    if best is some(leader) and not candidate.beats(leader) { continue }

    // A row is passed over if no cutoff with so few places flags just what it does. This is asked
    // last, since rounding takes the longest.
    if @cutoff_for(at, places) is some(cutoff) { best = Choice { ..candidate, cutoff } }
  }

  best
}

// Returns the highest cutoff within these places that flags just what this row does, or none if
// no number with so few places lies between the row's score and the next one down.
fn Sweep.cutoff_for(self, at: Int, places: MaxPlaces) -> Cutoff? {
  require 0 <= at < @rows.size
  spec counts = @rows[at].counts
  claim if places == no_limit { result is some(found) and identical(found, @rows[at].cutoff) }
  claim if result is some(found) {
    fits(found, places)
      and counts.are_true(found, @positives, @negatives)
      and is_highest(found, counts, places, @positives, @negatives)
  }

  claim if result is none {
    every other: Cutoff {
      not (fits(other, places) and counts.are_true(other, @positives, @negatives))
    }
  }

  prove every other: Cutoff {
    counts.are_true(other, @positives, @negatives) == @is_in_row(other, at)
  } by {
    counts_tell_the_row(self, other, at)
  }

  cutoff = @rows[at].cutoff
  if places == no_limit { return cutoff }
  :at_least(score) = cutoff else return cutoff
  rounded = Cutoff.at_least(round_down(score, places))
  if @rows.get(at + 1) is some(next) and rounded.covers(next.cutoff) { none } else { rounded }
}

fn Choice.beats(self, other: Choice) -> Bool {
  (@cost, @counts.mistakes()) < (other.cost, other.counts.mistakes())
}
