import cutoffs { Counts, Sweep }
import json { Json }
import ./drawn { BothOutcomes }
import ./examples { six }

test "each rate divides the right two counts" {
  counts = Counts { hits: 3, misses: 1, false_alarms: 2, correct_rejections: 8 }
  expect counts.recall() == 0.75 and counts.false_alarm_rate() == 0.2 and counts.precision() == 0.6
  expect Counts { hits: 0, misses: 4, false_alarms: 0, correct_rejections: 10 }.precision() is none
}

data Report is Json { counts: Counts }

// Reads these four counts from a caller's JSON, and returns them unless they're refused.
fn saved_counts(hits: Int, misses: Int, false_alarms: Int, correct_rejections: Int) -> Counts? {
  positives = "\"hits\":{hits},\"misses\":{misses}"
  negatives = "\"false_alarms\":{false_alarms},\"correct_rejections\":{correct_rejections}"
  json.try_decode<Report>("\{\"counts\":\{{positives},{negatives}}}")?.counts
}

test "counts that a caller reads back are refused unless they have a case of each outcome" {
  expect saved_counts(0, 0, 2, 3) is none and saved_counts(2, 3, 0, 0) is none
  expect saved_counts(0, 1, 2, 3)
    == Counts { hits: 0, misses: 1, false_alarms: 2, correct_rejections: 3 }
}

test "the ROC curve crosses a tie in one diagonal step" {
  curve = Sweep.new(six.scores, six.outcomes).roc_curve()
  expect curve.map(point => (point.false_alarm_rate * 3.0, point.recall * 3.0))
    == [(0.0, 0.0), (0.0, 1.0), (1.0, 1.0), (2.0, 2.0), (2.0, 3.0), (3.0, 3.0)]
  expect curve.map(point => point.cutoff) == six.cutoffs()
}

test "the precision-recall curve starts at the highest score" {
  curve = Sweep.new(six.scores, six.outcomes).precision_recall_curve()
  expect curve.map(point => (point.recall * 3.0, point.precision))
    == [(1.0, 1.0), (1.0, 0.5), (2.0, 0.5), (3.0, 0.6), (3.0, 0.5)]
  expect curve.map(point => point.cutoff) == six.cutoffs()[1..]
}

test "average precision is 1 for a perfect scorer, and the share of positives for a constant one" {
  outcomes = [true, false, false, false]
  expect Sweep.new([4.0, 3.0, 2.0, 1.0], outcomes).average_precision() == 1.0
  expect Sweep.new([1.0, 1.0, 1.0, 1.0], outcomes).average_precision() == 0.25
}

test "average precision keeps a rare positive's tiny precision, and counts all of a large tie" {
  (positives, negatives) = each((1, 32_767), (24_576, 8_192))
  outcomes = List.filled(positives, true) + List.filled(negatives, false)
  sweep = Sweep.new(List.filled(outcomes.size, 0.5), outcomes)
  expect sweep.average_precision() == F64(positives) / 32_768.0
}

test "average precision is the mean of the precision at each positive case's score" (
  draw: BothOutcomes,
) {
  cases = draw.cases()
  var total = 0.0
  for index, score in cases.scores {
    counts = cases.counts_at(:at_least(score))
    if cases.outcomes[index] {
      total += F64(counts.hits) / F64(counts.hits + counts.false_alarms)
    }
  }

  expected = total / F64(cases.outcomes.count(outcome => outcome))
  expect Sweep.new(cases.scores, cases.outcomes).average_precision().is_near(expected, 1e-13)
}
