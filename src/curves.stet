// The ROC and precision-recall curves.

part of cutoffs

pub data RocPoint { cutoff: Cutoff, false_alarm_rate: F64, recall: F64 }
pub data PrecisionRecallPoint { cutoff: Cutoff, recall: F64, precision: F64 }

// Returns a point for each row, from (0, 0) to (1, 1). Join them with straight lines.
pub fn Sweep.roc_curve(self) -> List<RocPoint> {
  claim result.size == @rows.size
  claim every i, point in result {
    identical(point.cutoff, @rows[i].cutoff)
      and point.recall == share_flagged(@positives, point.cutoff)
      and point.false_alarm_rate == share_flagged(@negatives, point.cutoff)
  }

  // The curve goes from corner to corner, and never leaves the square or turns back.
  claim result[0].false_alarm_rate == 0.0 and result[0].recall == 0.0
  claim result[result.size - 1].false_alarm_rate == 1.0 and result[result.size - 1].recall == 1.0
  claim every i in 1..result.size {
    result[i - 1].false_alarm_rate <= result[i].false_alarm_rate
      and result[i - 1].recall <= result[i].recall
  }

  spec last = @rows[@rows.size - 1].counts
  prove last.misses == 0 and last.correct_rejections == 0
  proof whole_share_is_one(last.hits)
  proof whole_share_is_one(last.false_alarms)
  prove every i in 1..@rows.size {
    @rows[i - 1].counts.recall() <= @rows[i].counts.recall()
      and @rows[i - 1].counts.false_alarm_rate() <= @rows[i].counts.false_alarm_rate()
  } by {
    spec before = @rows[i - 1]
    spec after = @rows[i]
    counts_never_fall(before.cutoff, after.cutoff, @positives, @negatives)
    shares_keep_order(before.counts.hits, after.counts.hits, @positives.size)
    shares_keep_order(before.counts.false_alarms, after.counts.false_alarms, @negatives.size)
  }

  @rows.map(row => RocPoint {
    cutoff: row.cutoff,
    false_alarm_rate: row.counts.false_alarm_rate(),
    recall: row.counts.recall(),
  })
}

// Returns a point for each row but the first, which flags nothing and so has no precision. Draw
// them as steps, since precision doesn't move in a straight line between two points.
pub fn Sweep.precision_recall_curve(self) -> List<PrecisionRecallPoint> {
  claim result.size == @rows.size - 1
  claim every i, point in result {
    hits = flagged_among(@positives, point.cutoff)
    identical(point.cutoff, @rows[i + 1].cutoff)
      and point.recall == share_flagged(@positives, point.cutoff)
      and point.precision == F64(hits) / F64(hits + flagged_among(@negatives, point.cutoff))
  }

  prove every i in 1..@rows.size { @rows[i].counts.flagged() > 0 } by {
    flags_its_own_score(@rows[i - 1].cutoff, @rows[i].cutoff, @positives, @negatives)
  }

  @rows[1..].map(row => PrecisionRecallPoint {
    cutoff: row.cutoff,
    recall: row.counts.recall(),
    precision: row.counts.precision() else never,
  })
}

// Returns the area under the precision-recall curve's steps. That's the mean, over the positive
// cases, of the precision at the cutoff that first flags each.
pub fn Sweep.average_precision(self) -> F64 {
  spec steps = @rows[1..].map(row => step_at(row.cutoff, @positives, @negatives))
  claim identical(result, sum_of(steps).value() / float_of(@positives.size))

  var total = math.ExactSum.new()
  for at in 1..@rows.size {
    invariant identical(total, sum_of(steps[..at - 1]))

    proof step_from_counts(@rows[at - 1].cutoff, @rows[at].cutoff, @positives, @negatives)

    // Each row after the first flags something, so it has a precision.
    proof flags_its_own_score(@rows[at - 1].cutoff, @rows[at].cutoff, @positives, @negatives)
    precision = @rows[at].counts.precision() else never
    total.add(F64(@tie_at(at).positives) * precision)
  }

  total.value() / F64(@totals().positives)
}

pub spec fn share_flagged(scores: [F64], cutoff: Cutoff) -> F64 {
  F64(flagged_among(scores, cutoff)) / F64(scores.size)
}

// The precision at a cutoff, for each of the positive cases that have its score.
pub spec fn step_at(cutoff: Cutoff, positives: [F64], negatives: [F64]) -> F64 {
  :at_least(score) = cutoff else return 0.0
  hits = flagged_among(positives, cutoff)
  precision = float_of(hits) / float_of(hits + flagged_among(negatives, cutoff))
  float_of(positives.count(each => each == score)) * precision
}

proof fn step_from_counts(previous: Cutoff, next: Cutoff, positives: [F64], negatives: [F64]) {
  require has_no_nan(positives), follows(previous, next, positives, negatives)
  claim if next is :at_least(score) {
    positives.count(each => each == score)
      == flagged_among(positives, next) - flagged_among(positives, previous)
  }
}

proof fn flags_its_own_score(previous: Cutoff, next: Cutoff, positives: [F64], negatives: [F64]) {
  require follows(previous, next, positives, negatives)
  claim flagged_among(positives, next) + flagged_among(negatives, next) > 0
}

proof fn whole_share_is_one(all: Int) {
  require 0 < all <= 1 << 57
  claim F64(all) / F64(all) == 1.0
}

proof fn shares_keep_order(fewer: Int, more: Int, all: Int) {
  require 0 <= fewer <= more <= all, 0 < all <= 1 << 57
  claim F64(fewer) / F64(all) <= F64(more) / F64(all)
}
