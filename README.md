# cutoffs
A Stet package that builds ROC and precision-recall curves from scored cases, compares two scorers by DeLong's method and picks the cheapest cutoff under stated costs.

Add it to your project with `stet add PATH_TO_THIS_FOLDER local/cutoffs`, which takes about a minute to check that it can't panic. Then:

```stet
import local/cutoffs { Costs, Limits, Sweep }

fn main() {
  scores = [0.9, 0.8, 0.6, 0.6, 0.3, 0.1]
  outcomes = [true, false, true, false, true, false]

  sweep = Sweep.new(scores, outcomes)
  Console.print(sweep.area().value().to_fixed(3))  // 0.611

  costs = Costs { miss: 10, false_alarm: 1 }
  if sweep.cheapest(costs, Limits { max_flagged: 4 }) is some(choice) {
    Console.print("{choice.cutoff} costs {choice.cost}")  // at_least(0.6) costs 12
    Console.print("{choice.cutoff.flags(0.7)}")  // true
  }

  rival = [5.0, 1.0, 4.0, 3.0, 2.0, 0.0]
  comparison = cutoffs.compare(scores, rival, outcomes)
  if comparison.p_value is some(p) { Console.print(p.to_fixed(3)) }  // 0.264
}
```

A case is *positive* if its outcome is true. A cutoff *flags* each case whose score is at least as high as it is, so negate your scores if lower means likelier. demo/main.stet is a longer example, which `stet build demo/main.stet -o tmp/demo` builds.

## Calls
| Call | What it gives |
|-|-|
| `Sweep.new(scores, outcomes)` | The sweep, which the calls below read. The cases can be in any order. |
| `Sweep.weighted(scores, outcomes, weights, kind)` | The same, for cases that each stand for many. See [Weights](#weights). |
| `sweep.rows` | Each distinct cutoff with its hits, misses, false alarms and correct rejections, from flagging nothing (`:above_all`) to flagging everything. |
| `sweep.counts_at(cutoff)` | The counts at any cutoff, such as one that was chosen on other cases. They have `recall()`, `false_alarm_rate()` and `precision()`. |
| `sweep.roc_curve()` | The cutoff, false alarm rate and recall of each row. |
| `sweep.precision_recall_curve()` | The cutoff, recall and precision of each row that flags something. |
| `sweep.area()` | The area under the ROC curve, as exact counts of ordered, tied and all pairs. `value()` makes it a float. |
| `sweep.estimate_area(confidence)` | That area with DeLong's standard error and a confidence interval, 0.95 by default. |
| `sweep.effective_cases()` | [How many cases](#how-many-cases-you-really-have) the `positives` and the `negatives` are really worth. |
| `sweep.average_precision()` | The area under the precision-recall curve, taken as steps. |
| `sweep.cheapest(costs, limits, places)` | The cheapest permitted cutoff with its counts and cost, or none if no cutoff is permitted. `limits` and [`places`](#a-cutoff-that-you-can-type-in) are optional. |
| `compare(first, second, outcomes, confidence)` | Both scorers' areas, their difference with its interval, z and a two-sided p-value. |
| `compare_weighted(first, second, outcomes, weights, kind, confidence)` | The same, with weights that both scorers share. |

- **Limits** are `min_recall`, `min_precision`, `max_false_alarm_rate` and `max_flagged`. Set any, or none. Flagging nothing meets any `min_precision`, so add a `min_recall` if you need something flagged.
- **Costs** are whole numbers from 0 up, in any unit. If several cutoffs cost the same, you get the one with the fewest mistakes, and then the one that flags least.
- **Bad cases** fail with a `Problem`: lists of different sizes, a NaN score, or no case of one outcome. Uncertainty and comparison need two cases of each. Infinite scores are fine.
- **Bad weights** do too: too few or too many, a negative one, or a total over a trillion (10^12).
- **A cost, limit, number of places or confidence that's out of range** panics where you make it. So [check one that comes from outside](#numbers-from-outside).
- **Intervals** use the normal approximation, so they're too narrow for a few cases or an area near 0 or 1. With uneven sampling weights, a thousand cases can be [worth only a few](#how-many-cases-you-really-have). A scorer that gets every pair right has an interval of just 1 to 1, however few the cases. A cutoff also tends to do worse on new cases than on those it was chosen on.

On one core, 10 million distinct scores take about 0.3 s to sweep and 4 s to compare. A sweep keeps 48 bytes for each distinct score. With weights they take about 1.3 s and 7 s, however large the weights, and sampling weights keep 16 more bytes for each case.

## A cutoff that you can type in
To get a cutoff like 0.46 and not 0.46179761499798033, say how many decimal places it may have, from 0 to 9. This works along with the limits, and with either kind of weight.

```stet
import local/cutoffs { Costs, Limits, Sweep }

fn main() {
  scores = [0.913, 0.826, 0.647, 0.647, 0.358, 0.104]
  sweep = Sweep.new(scores, [true, false, true, false, true, false])

  costs = Costs { miss: 10, false_alarm: 1 }
  if sweep.cheapest(costs, places: 2) is some(choice) {
    Console.print("{choice.cutoff} costs {choice.cost}")  // at_least(0.35) costs 2
  }

  if sweep.cheapest(costs, Limits { max_flagged: 4 }, places: 2) is some(choice) {
    Console.print("{choice.cutoff} costs {choice.cost}")  // at_least(0.64) costs 12
  }
}
```

- You get the cheapest of the cutoffs that have so few places, with its own counts and cost. It needn't be a score, or be near the usual answer. If so few places can't separate two scores, it may cost more, or none may meet your limits.
- Of several that flag the same cases, you get the highest. Flagging nothing is still `:above_all`.
- A number has at most two places if some decimal with two reads as it, like 0.29 or 0.5. Whole numbers of any size have none, and nor do the infinities.

## Numbers from outside
Check a number with `Cost.of`, `Rate.of`, `Size.of` (for `max_flagged`), `Places.of` or `Confidence.of`. Each returns none if it's out of range, and your program won't compile until it says what happens then.

If you only sometimes have a `max_flagged` or `places`, pass `no_limit` when you have none. That's the same as leaving it out.

```stet
import local/cutoffs { Choice, Costs, Limits, Places, Sweep, no_limit }

type BadSetting = budget | places

// There's always a budget, but only sometimes a number of places.
fn choose(sweep: Sweep, budget: Int, digits: Int?) -> Choice? {
  max_flagged = Size.of(budget) else fail BadSetting.budget
  places = if digits is some(n) { Places.of(n) else fail BadSetting.places } else { no_limit }
  sweep.cheapest(Costs { miss: 10, false_alarm: 1 }, Limits { max_flagged }, places)
}

fn main() {
  scores = [0.913, 0.826, 0.647, 0.647, 0.358, 0.104]
  sweep = Sweep.new(scores, [true, false, true, false, true, false])

  if choose(sweep, 4, none) is some(choice) { Console.print("{choice.cutoff}") }  // at_least(0.647)
  if choose(sweep, 4, 2) is some(choice) { Console.print("{choice.cutoff}") }  // at_least(0.64)
  _ = choose(sweep, -1, none) catch e { Console.print("bad {e}") }  // bad budget
}
```

- Don't write `Size.of(budget) else no_limit`, which turns an overspent budget into an endless one.
- Neither takes none, so write `no_limit` where you had `max_flagged: none` or `places: none`.
- Saved `Limits` are checked as they're read. A `max_flagged` that's left out of JSON is no limit. One that was saved as none, which is `null` in JSON and how Stet's binary format wrote one that was left out, is refused, so save those limits again.

## Weights
A weight is a whole number from 0 up. A case counts that many times in every count, rate, curve, cost and limit, and a pair counts as the product of its two weights. A case of weight 0 counts for nothing and gives no cutoff, though its score still mustn't be NaN. You have to say which kind your weights are, since that decides the uncertainty:

| Kind | Use it when | Its uncertainty | That needs, of each outcome |
|-|-|-|-|
| `:repeats` | That many such cases were really seen, as in data that comes tallied. | That of the cases written out. | A total weight of 2. |
| `:sampling` | One case was seen and stands for that many, as in a thinned sample. | Goes by the cases that were seen, and is no better than [what they're worth](#how-many-cases-you-really-have). NOTES.md has the formula. | Two cases of weight above 0. |

Say that you kept every fraud, but only one honest order in 20. Each honest order then stands for 20:

```stet
import local/cutoffs { Costs, Sweep }

fn main() {
  scores = [0.9, 0.8, 0.6, 0.6, 0.3, 0.1]
  is_fraud = [true, false, true, false, true, false]
  weights = [1, 20, 1, 20, 1, 20]

  sweep = Sweep.weighted(scores, is_fraud, weights, :sampling)
  if sweep.cheapest(Costs { miss: 10, false_alarm: 1 }) is some(choice) {
    Console.print("{choice.cutoff} costs {choice.cost}")  // at_least(0.9) costs 20
  }

  Console.print(sweep.estimate_area().standard_error.to_fixed(3))  // 0.283

  rival = [5.0, 1.0, 4.0, 3.0, 2.0, 0.0]
  comparison = cutoffs.compare_weighted(scores, rival, is_fraud, weights, :sampling)
  if comparison.p_value is some(p) { Console.print(p.to_fixed(3)) }  // 0.264
}
```

Without the weights you'd choose 0.3, which costs 40 on the live mix. As `:repeats` they'd give the right cutoff, but claim 60 honest orders where you saw 3, and so give too small a standard error (0.204) and p-value (0.067).

**If your sampling weights have fractions,** multiply them all by one number, and round them. With 100, weights of 1, 2.5 and 33.333 become 100, 250 and 3333. Pick a number that's large enough for the rounding not to matter and for no weight to become 0, and that keeps the total within 10^12.
- Counts and costs come out 100 times as large, so divide them by 100. Counts of pairs are 100 × 100 times as large. Leave the cost of each mistake as it is.
- `max_flagged` is in the same units, so multiply it by 100 too. Leave the limits on rates as they are.
- Rates, curves, areas, standard errors, p-values and the chosen cutoff don't change, apart from what the rounding does.
- Use the same number for both outcomes, or you change the mix, and with it precision and the cheapest cutoff. Never scale `:repeats`, which would claim cases that nobody saw.

Counts, pairs and costs are always exact. Past 2^52 pairs, which large weights soon reach, an area's `value()` may be off in its last digit, as in 0.8750000000000001.

### How many cases you really have
If a few cases carry most of an outcome's sampling weight, it's worth only a few cases, however many others you have. **Intervals and p-values are no better than that number of cases,** and show no sign of it, so ask before you trust them:

```stet
import local/cutoffs { Sweep }

fn main() {
  scores = [0.9, 0.8, 0.7, 0.6, 0.95, 0.75, 0.1]
  outcomes = [true, true, true, true, false, false, false]
  sweep = Sweep.weighted(scores, outcomes, [1, 1, 1, 1, 1, 1, 1000], :sampling)

  worth = sweep.effective_cases()
  Console.print("{worth.positives} and {worth.negatives.to_fixed(3)}")  // 4 and 1.004

  // This looks precise, but it rests on one negative case.
  Console.print(sweep.estimate_area().standard_error.to_fixed(4))  // 0.0023
}
```

- With sampling weights, an outcome is worth the square of its total weight, divided by the sum of its weights' squares. So 1,000 cases that weigh 1 and three that weigh 1,000 are worth about 5.33. It's from 1 to the number of cases of weight above 0, and exactly that number if they weigh the same.
- With repeats it's the outcome's total weight, and without weights it's the number of its cases.
- You can ask any sweep, even one with too few cases for an interval. The scores play no part, so for a comparison, sweep either scorer with the same outcomes, weights and kind, and ask that.

As a guide, here's how often two equally good scorers got a p-value under 0.05 in one set of studies with 400 positives. It should be 5%.

| The negatives were worth about | 5 | 25 | 50 | 100 |
|-|-|-|-|-|
| False findings | 26% | 9% | 7% | 6% |

## What's proved
These hold for all inputs. A case with a weight counts as that many cases.

**Counts, curves and area**
- At every cutoff, the four counts are what going through the cases one at a time gives, and they add up to the number of cases.
- Tied scores are never separated, and the rows include every way that a cutoff can divide the cases.
- Each rate divides the right two counts, and is from 0 to 1. Each curve has the true rates of each of its rows, in order. The ROC curve goes from (0, 0) to (1, 1) and never turns back.
- The area's counts of ordered, tied and all pairs are exactly what trying every pair gives. `value()` is the share of pairs that are ordered, with ties as half. It's from 0 to 1 for any `Area` of up to 2^60 pairs, even one that you make.

**The cheapest cutoff.** A cutoff is *permitted* if it's within your limits, and has no more places than you asked for.
- The chosen cutoff is permitted, its counts and cost are true, and no permitted cutoff costs less.
- Equal costs go to the fewest mistakes, and then to the fewest flagged. So you never get a needless mistake, even one that costs nothing.
- Of the permitted cutoffs that flag the same cases, you get the highest. Without `places`, that's one of the scores or `:above_all`.
- You only get none if no cutoff is permitted. The default limits rule nothing out.
- If no score has more places than you asked for, you get the same answer as without asking.

**Weights**
- With either kind, the rows, both curves, the area and the chosen cutoff are those that you'd get by writing each case out as many times as its weight.
- Without weights an outcome is worth its number of cases, and with repeats its total weight. With sampling weights, its worth is worked out by its formula from its own cases of weight above 0. As an exact fraction, that's from 1 to their number, and equals it if they weigh the same. That the float you get does too is only tested.

**Average precision, uncertainty and comparison**
- Average precision and an area's standard error are worked out by their formulas, from the counts that trying every case or pair gives. The formula for sampling weights takes each case of weight above 0 once, with its own weight.
- A comparison, with or without weights, gives each scorer the estimate that it gets alone. It subtracts the areas as whole numbers of pairs. The formula for the difference's standard error pairs each case with itself.
- Equal areas give a z of 0 and a p-value of 1. Unequal areas with a standard error of 0 give neither. Otherwise z is the difference over its standard error, and the p-value is `erfc(|z| / sqrt(2))`.

**Bad input**
- Cases and weights are refused exactly when they're bad, as listed under [Calls](#calls). You get the first `Problem` that applies, in NOTES.md's order, with the right numbers. A comparison checks the first scorer and the weights before the second scorer.
- Every call ends, and none panics, as long as there's enough memory. But your own code panics if it makes a cost, limit, number of places, confidence, `Counts` or `Area` that's out of range, even as the argument of a call.

**Where the proofs stop**
- They say which float operations are done on which numbers, and not how near the result is to the real number. That the formulas are the right ones, such as DeLong's, is only tested.
- They count a number as having p places if it's a whole number divided by 10^p, or so large that floats are further apart than such decimals. That a cutoff is the same number once you've written it out and read it back is only tested.
- They take Stet's own sorting, `ExactSum` and `erfc` on trust.

## What's only tested
- That `value()` is the nearest float to the fraction, for up to 2^52 pairs, and that it's still from 0 to 1 past 2^60.
- That the formulas in the claims are DeLong's, and that rounding doesn't spoil them or average precision. They're checked against the paper's covariances on generated cases, against Hanley and McNeil's CT ratings, and against exact answers for ten million cases.
- That the formula in the claims for sampling weights is the one in NOTES.md, and that repeats give the estimates and comparisons of the cases written out, up to rounding. They're checked on generated cases, and against exact answers for four million cases that weigh a trillion.
- That scaling one outcome's sampling weights changes no area, standard error or p-value beyond rounding, that equal ones within each outcome give the unweighted answers, and what scaling them all does to counts, costs and the choice.
- That the numbers which the proofs count as having p places are just those that are the same once they're written out with p places and read back. That's checked on generated floats, and on the floats around decimals of every length and around powers of two.
- That rounding keeps an outcome's worth from 1 to its number of cases, and exactly that for equal sampling weights, and that scaling them changes it by no more than rounding. That's checked on generated weights, and on equal and nearly equal ones that add up to nearly a trillion.
- That time and memory don't grow with the weights.
- How many standard errors a confidence level needs, such as 1.96 for 0.95. That an interval reaches so far on each side, and stops at its bounds, is proved.
- That no average precision, standard error, interval, z or p-value is NaN, that a p-value is from 0 to 1, and that a standard error is exactly 0 when there's no spread.
- That passing on a failed check doesn't compile, and that a number that's out of range stops your program. That's tried for every cost, limit, number of places and confidence.
- The default confidence, and the text of each `Problem`.
