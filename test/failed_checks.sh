#!/bin/sh
# A number that fails its check never gets an answer, wherever the package takes one. Each case
# here is a user's program, since passing on a failed check mustn't compile.

mkdir -p tmp
program=tmp/failed_checks.stet
status=0

# Makes the call with this argument in place of its X, and expects the output to contain some text.
# The program reads `number` from outside.
expect() {
  argument=$1 number=$2 expected=$3
  cat > $program <<END
import cutoffs { Confidence, Cost, Costs, Limits, Places, Rate, Sweep }

fn main() {
  number = Env.args()[0].$parse() else return
  scores = [0.913, 0.826, 0.647, 0.647, 0.358, 0.104]
  outcomes = [true, false, true, false, true, false]
  sweep = Sweep.new(scores, outcomes)
  costs = Costs { miss: 10, false_alarm: 1 }
  _ = ${call%X*}$argument${call#*X}
  Console.print("answered")
}
END
  output=$(stet run $program -- "$number" 2>&1)
  case $output in
    *"$expected"*) ;;
    *) echo "$call, where X is $argument and number is $number: $output"; status=1 ;;
  esac
}

# Takes a call, the check for its X, how to read a number, one in range, and some that aren't.
try() {
  call=$1 check=$2 parse=$3 good=$4
  shift 4
  expect "$check(number) else return" "$good" "answered"
  expect "number" "$good" "answered"
  for bad in "$@"; do
    expect "$check(number)" "$bad" "which may be none"
    expect "number" "$bad" "stopped: Where"
  done
}

least=-9223372036854775808
most=9223372036854775807

try "sweep.cheapest(costs, Limits { max_flagged: X })" Size.of to_int 0 \
  -1 $least $(((1 << 56) + 1)) $most
try "sweep.cheapest(costs, places: X)" Places.of to_int 2 10 -1 $least $most

for limit in min_recall min_precision max_false_alarm_rate; do
  try "sweep.cheapest(costs, Limits { $limit: X })" Rate.of to_float 0.5 -0.1 95
done

try "sweep.cheapest(Costs { miss: X, false_alarm: 1 })" Cost.of to_int 10 -1
try "sweep.cheapest(Costs { miss: 10, false_alarm: X })" Cost.of to_int 1 -1

for estimate in \
  "sweep.estimate_area(X)" \
  "cutoffs.compare(scores, scores, outcomes, X)" \
  "cutoffs.compare_weighted(scores, scores, outcomes, [1; 6], :sampling, X)"
do
  try "$estimate" Confidence.of to_float 0.9 0 1 95
done

exit $status
