// What the two large scripts share.

import random

// The scores are 0, 1, 2 and so on, and the odd ones are positive. So the k-th positive case beats
// k negative ones.
pub fn shuffled_cases(count: Size) -> (List<F64>, List<Bool>) {
  var order = List.filled_by(count, i => i), rng = random.new(1)
  rng.shuffle(edit order)
  (order.map(i => F64(i)), order.map(i => i % 2 == 1))
}

pub data Wrong { what: Text }

pub fn check(what: Str, is_right: Bool) {
  if not is_right { fail Wrong { what } }
}

pub fn is_close(actual: F64, expected: F64) -> Bool { actual.is_near(expected, expected * 1e-12) }
