// Rounds a score down to some number of decimal places.
//
// A float has at most that many places if it's what some decimal with that many reads as. So 0.29
// has two, though the float is a little under 29/100.

part of cutoffs

// A number of decimal places. Check one that comes from outside with `Places.of`.
pub type Places = Int where 0 <= it <= 9

const powers_of_ten: [F64; 10] = [1e0, 1e1, 1e2, 1e3, 1e4, 1e5, 1e6, 1e7, 1e8, 1e9]

// Every whole number up to this one is a float.
const max_units = 1 << 53

// Returns the highest number that has at most this many places and isn't above the score.
fn round_down(score: F64, places: Places) -> F64 {
  require not score.is_nan()

  // Floats this large are further apart than the decimals, so some decimal reads as each of them.
  if score.abs() >= decimal(max_units, places) { return score }

  // The product is rounded, so it can be a unit off either way: 0.29 * 100 is under 29, and
  // 0.7999999999999999 * 100 is 80. Each loop takes one step at most.
  var units = (score * powers_of_ten[places]).floor().to_int() else never
  while decimal(units, places) > score { units -= 1 }
  while decimal(units + 1, places) <= score { units += 1 }

  // This keeps the sign of a score of -0.0.
  rounded = decimal(units, places)
  if rounded == score { score } else { rounded }
}

// Returns what a decimal reads as, given its digits as a whole number. Up to `max_units` both
// operands are exact, so the division rounds just as reading does.
fn decimal(units: Int, places: Places) -> F64 { F64(units) / powers_of_ten[places] }
