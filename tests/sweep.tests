import cutoffs { Cutoff, Problem, Row, Sweep }
import ./drawn { AnyFloat, BothOutcomes, Level, cases_of }
import ./examples { six }
import ./model { Cases }

fn summary(row: Row) -> (Cutoff, Int, Int) {
  (row.cutoff, row.counts.hits, row.counts.false_alarms)
}

fn expect_true_rows(cases: Cases) {
  expected = cases.cutoffs().map(cutoff => Row { cutoff, counts: cases.counts_at(cutoff) })
  expect Sweep.new(cases.scores, cases.outcomes).rows == expected
}

test "there's a row for flagging nothing, and one for each distinct score" {
  expect Sweep.new(six.scores, six.outcomes).rows.map(summary) == [
    (:above_all, 0, 0),
    (:at_least(0.9), 1, 0),
    (:at_least(0.8), 1, 1),
    (:at_least(0.6), 2, 2),
    (:at_least(0.3), 3, 2),
    (:at_least(0.1), 3, 3),
  ]
}

test "the order of the cases doesn't change the rows" {
  order = [2, 0, 5, 3, 1, 4]
  shuffled = Sweep.new(order.map(i => six.scores[i]), order.map(i => six.outcomes[i]))
  expect shuffled.rows == Sweep.new(six.scores, six.outcomes).rows
}

test "the two zeros are one score" {
  rows = Sweep.new([0.0, -0.0], [true, false]).rows
  expect rows.map(summary) == [(:above_all, 0, 0), (:at_least(0.0), 1, 1)]
}

test "a cutoff flags its own score and higher ones" {
  expect Cutoff.at_least(0.5).flags(0.5) and Cutoff.at_least(0.5).flags(0.6)
  expect not Cutoff.at_least(0.5).flags(0.4) and not Cutoff.at_least(0.5).flags(F64.nan())
  expect not Cutoff.above_all.flags(F64.infinity())
}

test "the rows match the model's when many scores tie" (draw: BothOutcomes) {
  expect_true_rows(draw.cases())
}

test "any floats are swept, or refused for the right reason" (all: List<(AnyFloat, Bool)>) {
  cases = cases_of(all)
  if cases.scores.find_where(score => score != score) is some(index) {
    expect Sweep.new(cases.scores, cases.outcomes) fails :score_is_nan(at) and at == index
  } else if cases.outcomes.all(outcome => not outcome) {
    expect Sweep.new(cases.scores, cases.outcomes) fails :no_positives
  } else if cases.outcomes.all(outcome => outcome) {
    expect Sweep.new(cases.scores, cases.outcomes) fails :no_negatives
  } else {
    expect_true_rows(cases)
  }
}

test "any cutoff can be looked up, whether or not it's one of the scores" (
  draw: BothOutcomes,
  any_score: F64,
) {
  cases = draw.cases()
  sweep = Sweep.new(cases.scores, cases.outcomes)
  expect sweep.counts_at(:above_all) == cases.counts_at(:above_all)
  for score in Level.all.map(level => level.score) + [0.5, F64.nan(), any_score] {
    expect sweep.counts_at(:at_least(score)) == cases.counts_at(:at_least(score))
  }
}

test "cases that can't be swept are refused" {
  expect Sweep.new([0.1, 0.2], [true]) fails :sizes_differ(2, 1)
  expect Sweep.new([0.1, F64.nan()], [true, false]) fails :score_is_nan(1)
  expect Sweep.new([], []) fails :no_positives
  expect Sweep.new([0.1, 0.2], [false, false]) fails :no_positives
  expect Sweep.new([0.1, 0.2], [true, true]) fails :no_negatives
}

test "of several problems, the sizes come first, then the first NaN, then the outcomes" {
  expect Sweep.new([F64.nan()], []) fails :sizes_differ(1, 0)
  expect Sweep.new([0.1, F64.nan(), F64.nan()], [true; 3]) fails :score_is_nan(1)
}

expect "{Problem.sizes_differ(2, 1)}" == "the numbers of scores (2) and outcomes (1) differ"
expect "{Problem.score_is_nan(7)}" == "the score at index 7 is NaN"
expect "{Problem.no_positives}" == "no case is positive"
expect "{Problem.no_negatives}" == "no case is negative"

expect "{Problem.too_few_cases(1, 3)}"
  == "two cases of each outcome are needed, not 1 positive and 3 negative"
