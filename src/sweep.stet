// Counts the hits and false alarms at every distinct cutoff. Everything else is read from that.

part of cutoffs

pub type Sweep {
  // The first row flags nothing. Then there's one for each distinct score, from the highest down.
  pub readonly rows: List<Row>,

  // The rows don't say how many cases were seen, which the uncertainty of a sample depends on.
  sample: Sample? = none,

  // The scores of the positive and of the negative cases, which only claims read. Each is here as
  // many times as its weight, so every claim about a sweep is about the cases written out.
  pub readonly positives: ProofOnly<List<F64>>,
  pub readonly negatives: ProofOnly<List<F64>>,
} where rows.size >= 2
  claim has_no_nan(@positives) and has_no_nan(@negatives)
  claim is_sweep_of(@rows, @positives, @negatives)
  claim if @sample is some(sample) {
    stands_for(sample.positives, @positives) and stands_for(sample.negatives, @negatives)
  }

// Sweeps the cases, where `scores[i]` and `outcomes[i]` belong to the same one. They can be in any
// order. This takes O(n log n) time.
pub fn Sweep.new(scores: [F64], outcomes: [Bool]) -> Sweep fails Problem {
  claim terminates
  claim succeeds == can_be_swept(scores, outcomes)
  claim if fails problem { is_first_problem(problem, scores, outcomes) }
  claim if succeeds {
    identical(result.positives, scores_with(scores, outcomes, true))
      and identical(result.negatives, scores_with(scores, outcomes, false))
  }

  claim if succeeds { result.sample is none }

  // The four counts at every cutoff add up to the number of cases.
  claim if succeeds {
    every row in result.rows {
      row.counts.hits + row.counts.misses + row.counts.false_alarms + row.counts.correct_rejections
        == scores.size
    }
  }

  check_cases(scores, outcomes)
  var positives = select_scores(scores, outcomes, true)
  var negatives = select_scores(scores, outcomes, false)
  spec given_positives = positives
  spec given_negatives = negatives
  numbers.sort_floats(edit positives)
  numbers.sort_floats(edit negatives)
  rows = sweep_sorted(positives, negatives)
  proof order_is_ignored(rows, positives, negatives, given_positives, given_negatives)
  Sweep { rows, positives: proof_only(given_positives), negatives: proof_only(given_negatives) }
}

// Returns the counts at any cutoff, such as one that was chosen on other cases. This takes O(log n)
// time.
pub fn Sweep.counts_at(self, cutoff: Cutoff) -> Counts {
  claim result.are_true(cutoff, @positives, @negatives)

  // No way to cut the scores is missing from the rows.
  claim any row in @rows { row.counts == result }

  at = @rows.partition_point(row => cutoff.covers(row.cutoff)) - 1
  prove every score in @positives { cutoff.flags(score) == @rows[at].cutoff.flags(score) }
  prove every score in @negatives { cutoff.flags(score) == @rows[at].cutoff.flags(score) }
  @rows[at].counts
}

// How many cases there are of each outcome.
data Tally { positives: Size, negatives: Size }

// Counts all the cases, each as many times as its weight.
fn Sweep.totals(self) -> Tally {
  claim result.positives == @positives.size and result.negatives == @negatives.size

  // The first row flags nothing, so it misses every positive case and rejects every negative one.
  unflagged = @rows[0].counts
  Tally { positives: unflagged.misses, negatives: unflagged.correct_rejections }
}

// Counts the cases that have this row's score, which it flags and the row before it doesn't.
fn Sweep.tie_at(self, at: Int) -> Tally {
  require 1 <= at < @rows.size
  claim result.positives == @rows[at].counts.hits - @rows[at - 1].counts.hits
  claim result.negatives == @rows[at].counts.false_alarms - @rows[at - 1].counts.false_alarms

  proof counts_never_fall(@rows[at - 1].cutoff, @rows[at].cutoff, @positives, @negatives)
  before = @rows[at - 1].counts
  after = @rows[at].counts
  Tally { positives: after.hits - before.hits, negatives: after.false_alarms - before.false_alarms }
}

// Merges two ascending lists from their high ends. What's left of each is what isn't flagged yet.
fn sweep_sorted(positives: [F64], negatives: [F64]) -> List<Row> {
  require positives.size > 0, negatives.size > 0
  proved require is_ascending(positives), is_ascending(negatives)
  claim result.size >= 2 and is_sweep_of(result, positives, negatives)

  var misses = positives.size, correct_rejections = negatives.size, cutoff = Cutoff.above_all
  var rows: List<Row> = [
    Row { cutoff, counts: Counts { hits: 0, misses, false_alarms: 0, correct_rejections } },
  ]

  while misses > 0 or correct_rejections > 0 {
    invariant splits_at(positives, cutoff, misses)
      and splits_at(negatives, cutoff, correct_rejections)

    // The rows so far are right, and end at the current cutoff.
    invariant starts_sweep_of(rows, positives, negatives)
    invariant identical(rows[rows.size - 1].cutoff, cutoff)
    decreases misses + correct_rejections

    score = max(highest(positives[..misses]), highest(negatives[..correct_rejections]))
    prove follows(cutoff, :at_least(score), positives, negatives)
    cutoff = :at_least(score)
    misses = count_below(positives[..misses], score)
    correct_rejections = count_below(negatives[..correct_rejections], score)
    hits = positives.size - misses
    false_alarms = negatives.size - correct_rejections
    proof split_gives_count(positives, cutoff, misses)
    proof split_gives_count(negatives, cutoff, correct_rejections)
    rows.push(Row { cutoff, counts: Counts { hits, misses, false_alarms, correct_rejections } })
  }

  rows
}

// If there are no scores, this gives the value that can't win a `max`.
fn highest(ascending: [F64]) -> F64 { ascending.last() else -F64.infinity() }

// This walks down from the end, so that a whole sweep passes each score once.
fn count_below(ascending: [F64], score: F64) -> Size {
  claim result <= ascending.size
  claim result == 0 or not (ascending[result - 1] >= score)
  claim every i in result..ascending.size { ascending[i] >= score }

  var count = ascending.size
  while count > 0 and ascending[count - 1] >= score { count -= 1 }
  count
}

// The rows have true counts, and go from flagging nothing to flagging everything, a score at a
// time.
pub spec fn is_sweep_of(rows: [Row], positives: [F64], negatives: [F64]) -> Bool {
  starts_sweep_of(rows, positives, negatives)
    and (every score in positives { rows[rows.size - 1].cutoff.flags(score) })
    and (every score in negatives { rows[rows.size - 1].cutoff.flags(score) })
}

pub spec fn starts_sweep_of(rows: [Row], positives: [F64], negatives: [F64]) -> Bool {
  rows.size > 0
    and rows[0].cutoff is :above_all
    and (every row in rows { row.counts.are_true(row.cutoff, positives, negatives) })
    and (every i in 1..rows.size {
      follows(rows[i - 1].cutoff, rows[i].cutoff, positives, negatives)
    })
}

// Whether `next` is at the highest score that `previous` doesn't flag.
pub spec fn follows(previous: Cutoff, next: Cutoff, positives: [F64], negatives: [F64]) -> Bool {
  next is :at_least(lowest)
    and ((any score in positives { score == lowest })
      or (any score in negatives { score == lowest }))
    and (every score in positives { previous.flags(score) == (score > lowest) })
    and (every score in negatives { previous.flags(score) == (score > lowest) })
}

spec fn is_ascending(scores: [F64]) -> Bool {
  has_no_nan(scores) and every j in 0..scores.size {
    every i in 0..j { scores[i] <= scores[j] }
  }
}

// Whether the cutoff flags just the scores from this index on.
spec fn splits_at(scores: [F64], cutoff: Cutoff, at: Int) -> Bool {
  0 <= at <= scores.size and every i, score in scores { cutoff.flags(score) == (i >= at) }
}

proof fn split_gives_count(scores: [F64], cutoff: Cutoff, at: Int) {
  require splits_at(scores, cutoff, at)
  claim flagged_among(scores, cutoff) == scores.size - at
}

proof fn order_is_ignored(
  rows: [Row],
  positives: [F64],
  negatives: [F64],
  other_positives: [F64],
  other_negatives: [F64],
) {
  require is_sweep_of(rows, positives, negatives)
  require is_permutation(positives, other_positives), is_permutation(negatives, other_negatives)
  claim is_sweep_of(rows, other_positives, other_negatives)
}

proof fn counts_never_fall(previous: Cutoff, next: Cutoff, positives: [F64], negatives: [F64]) {
  require follows(previous, next, positives, negatives)
  claim flagged_among(positives, previous) <= flagged_among(positives, next)
  claim flagged_among(negatives, previous) <= flagged_among(negatives, next)
}
