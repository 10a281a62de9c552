// A shop scores its orders for fraud. This measures its model, picks the score at which to hold an
// order for review, and asks whether the model beats the old rule of thumb.

import cutoffs { Costs, Estimate, Limits, Sweep }

// The model's score, the old rule's points, and whether the order turned out to be fraud.
const orders: List<(F64, F64, Bool)> = [
  (0.95, 80, true),
  (0.9, 45, true),
  (0.7, 62, true),
  (0.7, 30, true),
  (0.7, 45, false),
  (0.6, 70, false),
  (0.55, 45, true),
  (0.4, 20, false),
  (0.35, 55, false),
  (0.3, 50, true),
  (0.3, 10, false),
  (0.2, 30, false),
  (0.1, 35, false),
  (0.05, 15, false),
]

// In dollars: a fraud that gets through, and a review of an honest order.
const costs = Costs { miss: 200, false_alarm: 15 }

fn main() {
  model = orders.map(order => order.0)
  old_rule = orders.map(order => order.1)
  is_fraud = orders.map(order => order.2)

  sweep = Sweep.new(model, is_fraud)
  Console.print("Area: {describe(sweep.estimate_area())}")
  Console.print("Average precision: {sweep.average_precision().to_fixed(3)}")

  print_choice("With no limits", sweep, Limits {})
  print_choice("With time for 8 reviews", sweep, Limits { max_flagged: 8 })
  print_choice("To catch it all in 8 reviews", sweep, Limits { min_recall: 1.0, max_flagged: 8 })

  comparison = cutoffs.compare(model, old_rule, is_fraud)
  Console.print("Lead over the old rule: {describe(comparison.difference)}")
  if comparison.p_value is some(p) { Console.print("p-value: {p.to_fixed(3)}") }
}

fn print_choice(title: Str, sweep: Sweep, limits: Limits) {
  choice = sweep.cheapest(costs, limits) else {
    Console.print("{title}: no cutoff will do")
    return
  }

  rule = match choice.cutoff {
    :above_all => "review nothing"
    :at_least(score) => "review from {score} up"
  }

  caught = "{choice.counts.hits} of {choice.counts.positives()}"
  Console.print("{title}: {rule}, which catches {caught} and costs ${choice.cost}")
}

fn describe(estimate: Estimate) -> Text {
  interval = "{estimate.low.to_fixed(3)} to {estimate.high.to_fixed(3)}"
  "{estimate.value.to_fixed(3)} (95% interval {interval})"
}
