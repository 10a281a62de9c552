// The values that generated tests draw, and the cases and weights that they stand for.

import ./model { Cases }

// A drawn value that stands for a score.
pub trait Score { value(self) -> F64 }

// There are few of these so that generated cases often tie, and most are awkward.
pub table Level | score: F64 {
  lowest        | -F64.infinity()
  low           | -2.5
  minus_zero    | -0.0
  zero          | 0.0
  one           | 1.0
  just_over_one | 1.0 + F64.epsilon()
  huge          | F64.max_value()
  highest       | F64.infinity()
}

pub Level is Score {
  fn value(self) -> F64 { @score }
}

// Any float at all, even a NaN.
pub data AnyFloat { score: F64 }

pub AnyFloat is Score {
  fn value(self) -> F64 { @score }
}

// A decimal with two places, from -0.3 to 0.3.
pub data Hundredths { count: HundredthCount }
pub type HundredthCount = Int where -30 <= it <= 30

pub Hundredths is Score {
  fn value(self) -> F64 { F64.from_decimal(@count, -2) }
}

pub type SmallWeight = Int where 0 <= it <= 5

// Twenty of these fit in the total, and they run from 1 to 50 billion.
pub data Heavy { digits: Digits, shift: Shift }
pub type Digits = Int where 1 <= it <= 50_000_000_000
pub type Shift = Int where 0 <= it <= 36

pub fn Heavy.weight(self) -> Int { max(@digits >> @shift, 1) }

pub fn cases_of<S: Score + Copy>(drawn: [(S, Bool)]) -> Cases {
  Cases { scores: drawn.map(case => case.0.value()), outcomes: drawn.map(case => case.1) }
}

pub fn weighted_cases_of<S: Score + Copy>(drawn: [(S, Bool, SmallWeight)]) -> (Cases, List<Int>) {
  (cases_of(drawn.map(case => (case.0, case.1))), drawn.map(case => Int(case.2)))
}

// Cases that have both outcomes.
pub data BothOutcomes { positive: Level, negative: Level, others: List<(Level, Bool)> }

pub fn BothOutcomes.cases(self) -> Cases {
  cases_of(@others + [(@positive, true), (@negative, false)])
}

// Two scorers' scores for the same cases, two or more of each outcome.
pub data TwoScorers<S> { four: [(S, S); 4], others: List<(S, S, Bool)> }

pub fn TwoScorers.cases<S: Score + Copy>(self) -> (Cases, Cases) {
  all = @others + List.filled_by(4, i => (@four[i].0, @four[i].1, i % 2 == 0))
  (cases_of(all.map(case => (case.0, case.2))), cases_of(all.map(case => (case.1, case.2))))
}

// Two scorers' scores for the same cases, and the weights that they share.
pub data Trial { first: Cases, second: Cases, weights: List<Int> }

fn Trial.of(drawn: [(Level, Level, Bool, Int)]) -> Trial {
  Trial {
    first: cases_of(drawn.map(case => (case.0, case.2))),
    second: cases_of(drawn.map(case => (case.1, case.2))),
    weights: drawn.map(case => case.3),
  }
}

// A trial whose cases can be written out, and may be too few.
pub data LightTrial { all: List<(Level, Level, Bool, SmallWeight)> }

pub fn LightTrial.trial(self) -> Trial {
  Trial.of(@all.map(case => (case.0, case.1, case.2, Int(case.3))))
}

// A trial of up to twenty cases, in which two or more of each outcome have a weight above 0.
pub data HeavyTrial { four: [(Level, Level, Heavy); 4], others: List<(Level, Level, Bool, Heavy?)> }

pub fn HeavyTrial.trial(self) -> Trial {
  others = @others.first_items(16).map(case => (case.0, case.1, case.2, case.3?.weight() else 0))
  Trial.of(
    others + List.filled_by(4, i => (@four[i].0, @four[i].1, i % 2 == 0, @four[i].2.weight()))
  )
}
