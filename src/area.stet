// The area under the ROC curve, as an exact count of pairs.

part of cutoffs

// A pair is one positive case and one negative case. The area is exactly
// (ordered_pairs + tied_pairs / 2) / pairs, which is from 0 to 1.
pub data Area {
  ordered_pairs: PairCount,  // Those in which the positive case has the higher score.
  tied_pairs: PairCount,
  pairs: PairCount,
} where pairs > 0 and ordered_pairs + tied_pairs <= pairs

// This has room for the product of any two sizes.
pub type PairCount = i128 where 0 <= it <= 1 << 112

// Returns the area as a float. It's the nearest one to the fraction for up to 134 million cases
// (2^52 pairs), and within a few units in the last place after that.
pub fn Area.value(self) -> F64 {
  // A float holds both numbers exactly up to that size, so only the division rounds.
  claim identical(result, F64(2 * @ordered_pairs + @tied_pairs) / F64(2 * @pairs))

  // The prover only follows a conversion to a float from up to 64 bits.
  claim if @pairs <= 1 << 60 { 0.0 <= result <= 1.0 }

  F64(@halves()) / F64(2 * @pairs)
}

// Returns the area under the ROC curve. One below 0.5 means that the scorer tends to put negative
// cases higher, and is never turned around.
pub fn Sweep.area(self) -> Area {
  claim result.ordered_pairs == @positives.sum(p => @negatives.count(n => p > n))
  claim result.tied_pairs == @positives.sum(p => @negatives.count(n => p == n))
  claim result.pairs == @positives.size * @negatives.size

  totals = @totals()
  var ordered_pairs: i128 = 0, tied_pairs: i128 = 0
  for at in 1..@rows.size {
    invariant ordered_pairs == ordered_so_far(@rows[at - 1].cutoff, @positives, @negatives)
    invariant tied_pairs == tied_so_far(@rows[at - 1].cutoff, @positives, @negatives)
    invariant ordered_pairs >= 0 and tied_pairs >= 0
    invariant ordered_pairs + tied_pairs <= @rows[at - 1].counts.hits * @negatives.size

    proof one_more_score(@rows[at - 1].cutoff, @rows[at].cutoff, @positives, @negatives)
    tie = @tie_at(at)
    ordered_pairs += i128(tie.positives) * @rows[at].counts.correct_rejections
    tied_pairs += i128(tie.positives) * tie.negatives
  }

  pairs = i128(totals.positives) * totals.negatives

  // The last row flags every positive case, so the loop's bound is now all the pairs.
  prove @rows[@rows.size - 1].counts.hits == @positives.size
  prove ordered_pairs + tied_pairs <= @positives.size * @negatives.size
  prove pairs == @positives.size * @negatives.size
  prove ordered_pairs + tied_pairs <= pairs
  Area { ordered_pairs, tied_pairs, pairs }
}

// The pairs whose positive case is flagged by the cutoff.
spec fn ordered_so_far(cutoff: Cutoff, positives: [F64], negatives: [F64]) -> Int {
  positives.sum(p => if cutoff.flags(p) { negatives.count(n => p > n) } else { 0 })
}

spec fn tied_so_far(cutoff: Cutoff, positives: [F64], negatives: [F64]) -> Int {
  positives.sum(p => if cutoff.flags(p) { negatives.count(n => p == n) } else { 0 })
}

// Each positive case at the next score beats the negative ones that are still not flagged, and ties
// with those that are newly flagged.
proof fn one_more_score(previous: Cutoff, next: Cutoff, positives: [F64], negatives: [F64]) {
  require has_no_nan(positives), has_no_nan(negatives)
  require follows(previous, next, positives, negatives)

  spec new_hits = flagged_among(positives, next) - flagged_among(positives, previous)
  spec new_false_alarms = flagged_among(negatives, next) - flagged_among(negatives, previous)
  spec below = negatives.size - flagged_among(negatives, next)

  claim ordered_so_far(next, positives, negatives)
    == ordered_so_far(previous, positives, negatives) + new_hits * below
  claim tied_so_far(next, positives, negatives)
    == tied_so_far(previous, positives, negatives) + new_hits * new_false_alarms

  :at_least(score) = next else return
  prove every p in positives {
    if p == score {
      negatives.count(n => p > n) == below and negatives.count(n => p == n) == new_false_alarms
    }
  }

  add_newly_flagged(previous, next, positives, p => negatives.count(n => p > n), below)
  add_newly_flagged(previous, next, positives, p => negatives.count(n => p == n), new_false_alarms)
}

proof fn add_newly_flagged(
  previous: Cutoff,
  next: Cutoff,
  scores: [F64],
  f: fn(F64) -> Int,
  gain: Int,
) {
  require every score in scores {
    if previous.flags(score) { next.flags(score) }
  }

  require every score in scores {
    if next.flags(score) and not previous.flags(score) { f(score) == gain }
  }

  claim scores.sum(score => if next.flags(score) { f(score) } else { 0 })
    == scores.sum(score => if previous.flags(score) { f(score) } else { 0 })
      + (flagged_among(scores, next) - flagged_among(scores, previous)) * gain
}
