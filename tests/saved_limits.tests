// A caller may save its limits, and reading them back is a check like any other.

import bytes { Bytes }
import codec
import cutoffs { Limits }
import json { Json }

data Saved is Json, Bytes { limits: Limits }

fn from_json(limits: Str) -> Limits? { json.try_decode<Saved>("\{\"limits\":{limits}}")?.limits }

fn from_bytes(saved: [u8]) -> Limits? { bytes.try_decode<Saved>(saved)?.limits }

// What was written for a `max_flagged` of 4 and of none, by a version in which it was optional.
const saved_four =
  "81415f848864026e10f768f804e20000000000000000e2000000000000f03fe20000000000000000"

const saved_none =
  "81415f848864026e10f768f8e0e20000000000000000e2000000000000f03fe20000000000000000"

test "a saved limit is still that limit, and one that was left out is still no limit" {
  expect from_json(`{"max_flagged":4}`) == Limits { max_flagged: 4 }
  expect codec.from_hex(saved_four) is some(saved)
    and from_bytes(saved) == Limits { max_flagged: 4 }
  expect from_json(`{"min_recall":0,"min_precision":0,"max_false_alarm_rate":1}`) == Limits {}
}

test "a saved limit that's out of range is refused" {
  expect from_json("\{\"max_flagged\":{each(-1, (1 << 56) + 1)}}") is none
}

test "so is a rate that's given as a percentage" {
  expect from_json(`{"min_recall":95}`) is none
  expect from_json(`{"min_recall":0.95}`) == Limits { min_recall: 0.95 }
}

test "so is a saved none, which may be a check that failed" {
  expect from_json(`{"max_flagged":null}`) is none
  expect codec.from_hex(saved_none) is some(saved) and from_bytes(saved) is none
}

test "any limits read back the same" (drawn: Limits) {
  limits = each(drawn, Limits {})
  expect json.try_decode<Saved>(json.encode(Saved { limits }))?.limits == limits
  expect from_bytes(bytes.encode(Saved { limits })) == limits
}
