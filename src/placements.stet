// Finds each case's placement, which the uncertainty and the comparison are both worked out from.
//
// A case's placement is how many cases of the other outcome it's correctly ordered with. It's
// counted in halves, 2 for an ordered pair and 1 for a tie, so that it's a whole number.

part of cutoffs

// This has room for twice any size.
type Placement = Int where 0 <= it <= 1 << 57

// Returns the placement of a case that has this outcome, and is first flagged by this row.
fn Sweep.placement_at(self, at: Int, outcome: Bool) -> Placement {
  require 1 <= at < @rows.size

  before = @rows[at - 1].counts
  after = @rows[at].counts
  if outcome {
    before.correct_rejections + after.correct_rejections
  } else {
    before.hits + after.hits
  }
}

// Returns the sum of the placements of either outcome's cases.
fn Area.halves(self) -> Halves { 2 * @ordered_pairs + @tied_pairs }

// No list is long enough for a sum of placements to leave this range.
type Halves = i128 where -(1 << 120) <= it <= 1 << 120

// Returns the placement of each case that has this outcome, in the order of `scores`.
fn Sweep.placements(self, scores: [F64], outcome: Bool) -> List<Placement> {
  proved require are_among(scores, if outcome { @positives } else { @negatives })
  claim result.size == scores.size
  claim every i, score in scores {
    result[i] == placement_of(score, outcome, @positives, @negatives)
  }

  // Going through the rows in order is much faster than searching them for each case.
  var placements = List.filled(scores.size, Placement(0)), at = 1
  ranking = rank(scores)
  for position, case in ranking {
    // No case that's still to come needs a row that has been passed.
    invariant every later in ranking[position..] { not @rows[at - 1].cutoff.flags(later.score) }
    invariant every done in ranking[..position] {
      placements[done.index] == placement_of(done.score, outcome, @positives, @negatives)
    }

    while not @rows[at].cutoff.flags(case.score) {
      invariant 1 <= at < @rows.size and not @rows[at - 1].cutoff.flags(case.score)
      decreases @rows.size - at

      at += 1
    }

    // The first row that flags a case is the one for its own score.
    prove @rows[at].cutoff is :at_least(lowest) and lowest == case.score
    proof placement_from_counts(
      @rows[at - 1].cutoff,
      @rows[at].cutoff,
      case.score,
      @positives,
      @negatives,
    )
    placements[case.index] = @placement_at(at, outcome)
  }

  placements
}

data Ranked { score: F64, index: Size }

// Returns each score with its index, highest first.
fn rank(scores: [F64]) -> List<Ranked> {
  proved require has_no_nan(scores)
  claim every case in result {
    case.index < scores.size and identical(case.score, scores[case.index])
  }

  claim every index in 0..scores.size {
    any case in result { case.index == index }
  }

  claim every j in 0..result.size {
    every i in 0..j { result[i].score >= result[j].score }
  }

  var ranking = List.filled_by(scores.size, index => Ranked { score: scores[index], index })
  ranking.sort_by(case => -case.score)
  ranking
}

// A case's placement, from trying it against each case of the other outcome.
pub spec fn placement_of(score: F64, outcome: Bool, positives: [F64], negatives: [F64]) -> Int {
  if outcome {
    2 * negatives.count(n => score > n) + negatives.count(n => score == n)
  } else {
    2 * positives.count(p => p > score) + positives.count(p => p == score)
  }
}

// Tries every pair, and counts 2 for one that's correctly ordered and 1 for a tie.
pub spec fn halves_between(positives: [F64], negatives: [F64]) -> Int {
  2 * positives.sum(p => negatives.count(n => p > n))
    + positives.sum(p => negatives.count(n => p == n))
}

// The same, for cases as the caller gives them.
pub spec fn halves_of(scores: [F64], outcomes: [Bool]) -> Int {
  halves_between(scores_with(scores, outcomes, true), scores_with(scores, outcomes, false))
}

// The cases of either outcome have placements that add up to the area, in halves.
proof fn placements_add_up(positives: [F64], negatives: [F64]) {
  spec halves = halves_between(positives, negatives)
  claim positives.sum(p => placement_of(p, true, positives, negatives)) == halves
  claim negatives.sum(n => placement_of(n, false, positives, negatives)) == halves

  sum_by_rows_or_columns(
    positives,
    negatives,
    (p, n) => if p > n { 2 } else if p == n { 1 } else { 0 },
    p => placement_of(p, true, positives, negatives),
    n => placement_of(n, false, positives, negatives),
  )
}

proof fn placement_from_counts(
  previous: Cutoff,
  next: Cutoff,
  score: F64,
  positives: [F64],
  negatives: [F64],
) {
  require has_no_nan(positives), has_no_nan(negatives)
  require follows(previous, next, positives, negatives)
  require next is :at_least(lowest) and lowest == score
  claim placement_of(score, true, positives, negatives)
    == 2 * negatives.size - flagged_among(negatives, previous) - flagged_among(negatives, next)
  claim placement_of(score, false, positives, negatives)
    == flagged_among(positives, previous) + flagged_among(positives, next)
}
