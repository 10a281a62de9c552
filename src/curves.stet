// The ROC and precision-recall curves.

part of cutoffs

pub data RocPoint { cutoff: Cutoff, false_alarm_rate: F64, recall: F64 }
pub data PrecisionRecallPoint { cutoff: Cutoff, recall: F64, precision: F64 }

// Returns a point for each row, from (0, 0) to (1, 1). Join them with straight lines.
pub fn Sweep.roc_curve(self) -> List<RocPoint> {
  @rows.map(row => RocPoint {
    cutoff: row.cutoff,
    false_alarm_rate: row.counts.false_alarm_rate(),
    recall: row.counts.recall(),
  })
}

// Returns a point for each row but the first, which flags nothing and so has no precision. Draw
// them as steps, since precision doesn't move in a straight line between two points.
pub fn Sweep.precision_recall_curve(self) -> List<PrecisionRecallPoint> {
  @rows.filter_map(row => PrecisionRecallPoint {
    cutoff: row.cutoff,
    recall: row.counts.recall(),
    precision: try row.counts.precision(),
  })
}

// Returns the area under the precision-recall curve's steps. That's the mean, over the positive
// cases, of the precision at the cutoff that first flags each.
pub fn Sweep.average_precision(self) -> F64 {
  var total = math.ExactSum.new()
  for at in 1..@rows.size {
    proof flags_its_own_score(@rows[at - 1].cutoff, @rows[at].cutoff, @positives, @negatives)
    precision = @rows[at].counts.precision() else never
    total.add(F64(@tie_at(at).positives) * precision)
  }

  total.value() / F64(@rows[0].counts.positives())
}

proof fn flags_its_own_score(previous: Cutoff, next: Cutoff, positives: [F64], negatives: [F64]) {
  require follows(previous, next, positives, negatives)
  claim flagged_among(positives, next) + flagged_among(negatives, next) > 0
}
