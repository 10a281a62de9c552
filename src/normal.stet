// The standard normal distribution.

part of cutoffs

// A confidence level, such as 0.95. Check one that comes from outside with `Confidence.of`.
pub type Confidence = F64 where 0.0 < it < 1.0

// Returns the chance of a value at least this far from 0, on either side.
fn two_tails(z: F64) -> F64 { (z.abs() / F64(2.0).sqrt()).erfc() }

// Returns how many standard errors an interval reaches on each side, such as 1.96 for 0.95.
fn critical_value(confidence: Confidence) -> F64 {
  // The highest confidence that a float can hold needs 8.3, and 64 halvings leave less than 1e-18.
  var low = 0.0, high = 16.0
  for _ in 0..64 {
    middle = (low + high) / 2.0
    if two_tails(middle) > 1.0 - confidence { low = middle } else { high = middle }
  }

  high
}
