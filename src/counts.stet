// A cutoff, and the four counts that it leads to.

part of cutoffs

// The line between yes and no. `above_all` flags nothing, not even an infinite score.
pub type Cutoff = above_all | at_least(F64)

// Says whether a case with this score gets a yes. A NaN never does.
pub fn Cutoff.flags(self, score: F64) -> Bool {
  match self {
    :above_all => false
    :at_least(lowest) => score >= lowest
  }
}

// Says whether this cutoff flags all that the other does.
fn Cutoff.covers(self, other: Cutoff) -> Bool {
  match other {
    :above_all => true
    :at_least(lowest) => @flags(lowest)
  }
}

pub data Counts {
  hits: Size,                // Positive cases that are flagged.
  misses: Size,              // Positive cases that aren't.
  false_alarms: Size,        // Negative cases that are flagged.
  correct_rejections: Size,  // Negative cases that aren't.
} where hits + misses > 0 and false_alarms + correct_rejections > 0

pub fn Counts.positives(self) -> Int { @hits + @misses }
pub fn Counts.negatives(self) -> Int { @false_alarms + @correct_rejections }
pub fn Counts.flagged(self) -> Int { @hits + @false_alarms }
pub fn Counts.mistakes(self) -> Int { @misses + @false_alarms }

// The share of positive cases that are flagged, also called sensitivity or the true positive rate.
pub fn Counts.recall(self) -> F64 {
  claim result == F64(@hits) / F64(@hits + @misses)
  claim 0.0 <= result <= 1.0

  F64(@hits) / F64(@positives())
}

// The share of negative cases that are flagged, which is 1 minus the specificity.
pub fn Counts.false_alarm_rate(self) -> F64 {
  claim result == F64(@false_alarms) / F64(@false_alarms + @correct_rejections)
  claim 0.0 <= result <= 1.0

  F64(@false_alarms) / F64(@negatives())
}

// The share of flagged cases that are positive, or none if nothing is flagged.
pub fn Counts.precision(self) -> F64? {
  claim (result is none) == (@hits + @false_alarms == 0)
  claim if result is some(share) { share == F64(@hits) / F64(@hits + @false_alarms) }
  claim if result is some(share) { 0.0 <= share <= 1.0 }

  if @flagged() == 0 { none } else { F64(@hits) / F64(@flagged()) }
}

pub data Row { cutoff: Cutoff, counts: Counts }

// Whether these are the counts that you'd get by trying the cutoff on each score.
pub spec fn Counts.are_true(self, cutoff: Cutoff, positives: [F64], negatives: [F64]) -> Bool {
  @hits == flagged_among(positives, cutoff)
    and @false_alarms == flagged_among(negatives, cutoff)
    and @hits + @misses == positives.size
    and @false_alarms + @correct_rejections == negatives.size
}

pub spec fn flagged_among(scores: [F64], cutoff: Cutoff) -> Int {
  scores.count(score => cutoff.flags(score))
}
