// Rounds a score down to some number of decimal places.
//
// A float has at most that many places if it's what some decimal with that many reads as. So 0.29
// has two, though the float is a little under 29/100.

part of cutoffs

// A number of decimal places. Check one that comes from outside with `Places.of`.
pub type Places = Int where 0 <= it <= 9

// Every whole number up to this one is a float.
const max_units = 1 << 53

// Returns the highest number that has at most this many places and isn't above the score.
fn round_down(score: F64, places: Places) -> F64 {
  require not score.is_nan()
  claim has_places(result, places) and result <= score
  claim every other: F64 {
    if has_places(other, places) and other <= score { other <= result }
  }

  scale = F64(10.pow(places))

  // Very large floats are further apart than the decimals, so some decimal reads as each of them.
  if not is_countable(score, scale) { return score }

  // Both operands are exact, so the division rounds just as reading the decimal does.
  units = units_up_to(score, scale)
  rounded = F64(units) / scale
  proof is_highest_decimal(score, scale, units)

  // This keeps the sign of a score of -0.0.
  if rounded == score { score } else { rounded }
}

// Whether the score is within `max_units` steps of zero, where a step is 1 / scale.
fn is_countable(score: F64, scale: F64) -> Bool {
  F64(-max_units) / scale < score < F64(max_units) / scale
}

// Returns the highest whole number that, divided by the scale, isn't above the score.
fn units_up_to(score: F64, scale: F64) -> Int {
  proved require 1.0 <= scale <= 1e9, is_countable(score, scale)
  claim -max_units <= result < max_units
  claim F64(result) / scale <= score < F64(result + 1) / scale

  // The product is rounded, so it can be a unit off either way: 0.29 * 100 is under 29, and
  // 0.7999999999999999 * 100 is 80. Each loop takes one step at most.
  prove (score * scale).abs() <= 1e16
  var units = (score * scale).floor().to_int() else never
  while F64(units) / scale > score {
    invariant -2 * max_units <= units <= 2 * max_units
    decreases units + max_units

    units -= 1
  }

  while F64(units + 1) / scale <= score {
    decreases max_units - units

    units += 1
  }

  proof side_of_range(score, scale, units)
  proof side_of_range(score, scale, units + 1)
  units
}

// Whether the number is what some decimal with this many places reads as.
pub spec fn has_places(number: F64, places: Places) -> Bool { is_decimal(number, scale_of(places)) }

pub spec fn scale_of(places: Places) -> F64 {
  claim 1.0 <= result <= 1e9

  F64(10.pow(places))
}

// Whether the number is a whole one divided by the scale, or is so large that every float is a
// decimal. That this agrees with writing it out and reading it back is only tested.
pub spec fn is_decimal(number: F64, scale: F64) -> Bool {
  number <= F64(-(1 << 53)) / scale
    or number >= F64(1 << 53) / scale
    or any units in -(1 << 53)..=1 << 53 { number == F64(units) / scale }
}

proof fn is_highest_decimal(score: F64, scale: F64, units: Int) {
  require 1.0 <= scale <= 1e9, is_countable(score, scale)
  require -max_units <= units < max_units, F64(units) / scale <= score < F64(units + 1) / scale
  claim is_decimal(F64(units) / scale, scale)
  claim if F64(units) / scale == score { is_decimal(score, scale) }
  claim every other: F64 {
    if is_decimal(other, scale) and other <= score { other <= F64(units) / scale }
  }

  decimals_keep_order(-max_units, units, scale)
  prove every k in -max_units..=max_units {
    F64(k) / scale <= F64(units) / scale or F64(k) / scale > score
  } by {
    decimals_keep_order(units + 1, k, scale)
  }
}

proof fn side_of_range(score: F64, scale: F64, units: Int) {
  require 1.0 <= scale <= 1e9, is_countable(score, scale), units.abs() <= 1 << 57
  claim if units <= -max_units { F64(units) / scale < score }
  claim if units >= max_units { F64(units) / scale > score }
}

proof fn decimals_keep_order(a: Int, b: Int, scale: F64) {
  require 1.0 <= scale <= 1e9, a.abs() <= 1 << 57, b.abs() <= 1 << 57
  claim if a <= b { F64(a) / scale <= F64(b) / scale }
}
