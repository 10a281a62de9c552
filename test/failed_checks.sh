#!/bin/sh
# A number that failed its check never gets an answer. Each case here is a user's program, since
# the refusal is that it doesn't compile.

mkdir -p tmp
program=tmp/failed_checks.stet
status=0

# Runs a program that prints whether the call gave an answer.
run() {
  cat > $program <<END
import cutoffs { Costs, Limits, Places, Sweep }

fn main() {
  scores = [0.913, 0.826, 0.647, 0.647, 0.358, 0.104]
  outcomes = [true, false, true, false, true, false]
  sweep = Sweep.new(scores, outcomes)
  costs = Costs { miss: 10, false_alarm: 1 }
  _ = $1
  Console.print("answered")
}
END
  stet run $program 2>&1
}

# Expects what the call's program prints to contain some text.
expect() {
  output=$(run "$1")
  case $output in
    *"$2"*) ;;
    *) printf '%s\n  expected: %s\n  got: %s\n' "$1" "$2" "$output"; status=1 ;;
  esac
}

refused="which may be none"

expect "sweep.cheapest(costs, Limits { max_flagged: Size.of(-1) })" "$refused"
expect "sweep.cheapest(costs, places: Places.of(10))" "$refused"
expect "sweep.cheapest(costs, places: Places.of(-1))" "$refused"

exit $status
