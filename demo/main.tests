import system { FakeLog, FakeStdout }

test "the demo measures the model, picks cutoffs and compares it with the old rule" {
  var stdout = FakeStdout.new()
  code = with Console = edit stdout, Log = FakeLog.new() { main() }
  expect code == 0
  expect stdout.out.utf8_lossy().lines() == [
    "Area: 0.844 (95% interval 0.628 to 1.000)",
    "Average precision: 0.810",
    "With no limits: review from 0.3 up, which catches 6 of 6 and costs $75",
    "With time for 8 reviews: review from 0.55 up, which catches 5 of 6 and costs $230",
    "To catch it all in 8 reviews: no cutoff will do",
    "Lead over the old rule: 0.104 (95% interval -0.187 to 0.395)",
    "p-value: 0.483",
  ]
}
