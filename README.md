# cutoffs
Any system that scores cases as likely or unlikely has to draw a line between yes and no. This Stet package picks the line whose mistakes cost least. It also measures how good the scores are, and whether one scorer is better than another.

- A *case* is one thing that you judge, such as an order that may be a fraud.
- Its *score* is the number that your model or rule, the *scorer*, gave it. A higher score means likelier, so negate your scores if yours run the other way.
- Its *outcome* is what turned out to be so. A case is *positive* if its outcome is true, and *negative* if it's false.
- A *cutoff* is the line. It *flags* each case whose score is at least as high as it is.

A cutoff can make two kinds of mistake. A *miss* is a positive case that it doesn't flag, and a *false alarm* is a negative case that it does. The cases that it gets right are *hits* if they're positive, and *correct rejections* if they're negative.

## Choosing a cutoff
Add the package to your project with `stet add PATH_TO_THIS_FOLDER local/cutoffs`, which takes about a minute to check that it can't panic.

Say that you've scored six orders and know which were frauds. A fraud that gets through costs you 10, and holding up an honest order costs you 1. A `Sweep` tries every cutoff on those cases, and `cheapest` picks one:

```stet
import local/cutoffs { Costs, Sweep }

fn main() {
  scores = [0.9, 0.8, 0.6, 0.6, 0.3, 0.1]
  is_fraud = [true, false, true, false, true, false]
  sweep = Sweep.new(scores, is_fraud)

  if sweep.cheapest(Costs { miss: 10, false_alarm: 1 }) is some(choice) {
    Console.print("{choice.cutoff} costs {choice.cost}")  // at_least(0.3) costs 2
    Console.print("{choice.counts.misses} misses")  // 0 misses
    Console.print("{choice.counts.false_alarms} false alarms")  // 2 false alarms
    Console.print("{choice.cutoff.flags(0.7)}")  // true
  }
}
```

The answer says to flag every order that scores 0.3 or more. On these six, that catches all three frauds and holds up two honest orders, for a cost of 2. No other cutoff costs less. The last line tries the cutoff on a new order, which scores 0.7 and so is flagged.

- The cutoff is one of your scores, or `:above_all` if it's cheapest to flag nothing.
- Costs are whole numbers from 0 up, in any unit, so that rounding never decides which cutoff is cheapest.
- If several cutoffs cost the same, you get the one with the fewest mistakes, and then the one that flags the fewest cases.
- A cutoff tends to do worse on new cases than on those that it was chosen on.

## Limits
To rule out some cutoffs, pass limits after the costs. In the example, `Limits { max_flagged: 4 }` gives a cutoff of 0.6, which costs 12. You can set any of these, and `cheapest` returns none if no cutoff meets them all.

| Limit | What it asks of a cutoff |
|-|-|
| `min_recall` | It flags at least this share of the positive cases. That share is its *recall*. |
| `min_precision` | At least this share of the cases that it flags are positive. That share is its *precision*. |
| `max_false_alarm_rate` | It flags at most this share of the negative cases. That share is its *false alarm rate*. |
| `max_flagged` | It flags at most this many cases. |

A share is from 0 to 1. Flagging nothing meets any `min_precision`, so a precision that no score reaches gives `:above_all`. Add a `min_recall` if you need something flagged.

## A cutoff that you can type in
To get a cutoff like 0.46 and not 0.46179761499798033, say how many decimal places it may have, from 0 to 9. This works along with the limits, and with either kind of weight.

```stet
import local/cutoffs { Costs, Limits, Sweep }

fn main() {
  scores = [0.913, 0.826, 0.647, 0.647, 0.358, 0.104]
  sweep = Sweep.new(scores, [true, false, true, false, true, false])

  costs = Costs { miss: 10, false_alarm: 1 }
  if sweep.cheapest(costs, places: 2) is some(choice) {
    Console.print("{choice.cutoff} costs {choice.cost}")  // at_least(0.35) costs 2
  }

  if sweep.cheapest(costs, Limits { max_flagged: 4 }, places: 2) is some(choice) {
    Console.print("{choice.cutoff} costs {choice.cost}")  // at_least(0.64) costs 12
  }
}
```

- You get the cheapest of the cutoffs that have so few places, with its own counts and cost. It needn't be a score, or be near the usual answer. If so few places can't separate two scores, it may cost more, or none may meet your limits.
- Of several that flag the same cases, you get the highest. Flagging nothing is still `:above_all`.
- A number has at most two places if some decimal with two reads as it, like 0.29 or 0.5. Whole numbers of any size have none, and nor do the infinities.

## Numbers from outside
A cost, a limit, a number of places or a confidence that's out of range panics where you make it. So if one comes from outside your program, check it with `Cost.of`, `Rate.of`, `Size.of` (for `max_flagged`), `Places.of` or `Confidence.of`. Each returns none if it's out of range, and your program won't compile until it says what happens then.

If you only sometimes have a `max_flagged` or `places`, pass `no_limit` when you have none. That's the same as leaving it out.

```stet
import local/cutoffs { Choice, Costs, Limits, Places, Sweep, no_limit }

type BadSetting = budget | places

// There's always a budget, but only sometimes a number of places.
fn choose(sweep: Sweep, budget: Int, digits: Int?) -> Choice? {
  max_flagged = Size.of(budget) else fail BadSetting.budget
  places = if digits is some(n) { Places.of(n) else fail BadSetting.places } else { no_limit }
  sweep.cheapest(Costs { miss: 10, false_alarm: 1 }, Limits { max_flagged }, places)
}

fn main() {
  scores = [0.913, 0.826, 0.647, 0.647, 0.358, 0.104]
  sweep = Sweep.new(scores, [true, false, true, false, true, false])

  if choose(sweep, 4, none) is some(choice) { Console.print("{choice.cutoff}") }  // at_least(0.647)
  if choose(sweep, 4, 2) is some(choice) { Console.print("{choice.cutoff}") }  // at_least(0.64)
  _ = choose(sweep, -1, none) catch e { Console.print("bad {e}") }  // bad budget
}
```

**Never write `Size.of(budget) else no_limit`.** It compiles, and it turns an overspent budget into an endless one.

`Limits` that you've saved are checked as they're read. A `max_flagged` that's left out of JSON is no limit, and one that's `null` is refused, since it may be a check that failed.

## Measuring and comparing scorers
The *ROC curve* plots recall against the false alarm rate, for every cutoff. The *area* under it is the share of pairs, of one positive case and one negative case, in which the positive one scores higher. A tie counts as half. So a perfect scorer gets 1, and guessing gets about 0.5.

The package works out how uncertain an area is by DeLong's method, and compares two scorers' areas on the same cases in the same way.

```stet
import local/cutoffs { Sweep }

fn main() {
  scores = [0.9, 0.8, 0.6, 0.6, 0.3, 0.1]
  outcomes = [true, false, true, false, true, false]

  area = Sweep.new(scores, outcomes).estimate_area()
  Console.print(area.value.to_fixed(3))  // 0.611
  Console.print("{area.low.to_fixed(3)} to {area.high.to_fixed(3)}")  // 0.056 to 1.000

  rival = [5.0, 1.0, 4.0, 3.0, 2.0, 0.0]
  comparison = cutoffs.compare(scores, rival, outcomes)
  Console.print(comparison.difference.value.to_fixed(3))  // -0.278
  if comparison.p_value is some(p) { Console.print(p.to_fixed(3)) }  // 0.264
}
```

The area is 0.611, but with only six cases its 95% interval covers almost everything. The rival's area is higher by 0.278. The p-value says that two equally good scorers would differ so much about 26% of the time, so that's no evidence that the rival is better.

**Intervals can be too narrow.** They use the normal approximation, which is poor for a few cases or an area near 0 or 1. A scorer that gets every pair right has an interval of just 1 to 1, however few the cases. With uneven sampling weights, a thousand cases can be [worth only a few](#how-many-cases-you-really-have).

## Weights
If one case stands for many, give each case a weight, and use `Sweep.weighted` and `compare_weighted`. A weight is a whole number from 0 up, and together they can be at most a trillion (10^12). A case counts that many times in every count, rate, curve, cost and limit, and a pair counts as the product of its two weights. A case of weight 0 counts for nothing and gives no cutoff, though its score still mustn't be NaN.

You have to say which kind your weights are, since that decides the uncertainty:

| Kind | Use it when | Its uncertainty | That needs, of each outcome |
|-|-|-|-|
| `:repeats` | That many such cases were really seen, as in data that comes tallied. | It's that of the cases written out. | A total weight of 2. |
| `:sampling` | One case was seen and stands for that many, as in a thinned sample. | It goes by the cases that were seen, and is no better than [what they're worth](#how-many-cases-you-really-have). [NOTES.md](NOTES.md#weights) has the formula. | Two cases of weight above 0. |

Say that you kept every fraud, but only one honest order in 20. Each honest order then stands for 20:

```stet
import local/cutoffs { Costs, Sweep }

fn main() {
  scores = [0.9, 0.8, 0.6, 0.6, 0.3, 0.1]
  is_fraud = [true, false, true, false, true, false]
  weights = [1, 20, 1, 20, 1, 20]

  sweep = Sweep.weighted(scores, is_fraud, weights, :sampling)
  if sweep.cheapest(Costs { miss: 10, false_alarm: 1 }) is some(choice) {
    Console.print("{choice.cutoff} costs {choice.cost}")  // at_least(0.9) costs 20
  }

  Console.print(sweep.estimate_area().standard_error.to_fixed(3))  // 0.283

  rival = [5.0, 1.0, 4.0, 3.0, 2.0, 0.0]
  comparison = cutoffs.compare_weighted(scores, rival, is_fraud, weights, :sampling)
  if comparison.p_value is some(p) { Console.print(p.to_fixed(3)) }  // 0.264
}
```

Without the weights you'd choose 0.3, which costs 40 on the live mix. As `:repeats` they'd give the right cutoff, but claim 60 honest orders where you saw 3, and so give too small a standard error (0.204) and p-value (0.067).

**If your sampling weights have fractions,** multiply them all by one number, and round them. With 100, weights of 1, 2.5 and 33.333 become 100, 250 and 3333. Pick a number that's large enough for the rounding not to matter and for no weight to become 0, and that keeps the total within 10^12.
- Counts and costs come out 100 times as large, so divide them by 100. Counts of pairs are 100 × 100 times as large. Leave the cost of each mistake as it is.
- `max_flagged` is in the same units, so multiply it by 100 too. Leave the limits on rates as they are.
- Rates, curves, areas, standard errors, p-values and the chosen cutoff don't change, apart from what the rounding does.
- Use the same number for both outcomes, or you change the mix, and with it precision and the cheapest cutoff. Never scale `:repeats`, which would claim cases that nobody saw.

Counts, pairs and costs are always exact. Past 2^52 pairs, which large weights soon reach, an area's `value()` may be off in its last digit, as in 0.8750000000000001.

### How many cases you really have
If a few cases carry most of an outcome's sampling weight, it's worth only a few cases, however many others you have. **Intervals and p-values are no better than that number of cases,** and show no sign of it, so ask before you trust them:

```stet
import local/cutoffs { Sweep }

fn main() {
  scores = [0.9, 0.8, 0.7, 0.6, 0.95, 0.75, 0.1]
  outcomes = [true, true, true, true, false, false, false]
  sweep = Sweep.weighted(scores, outcomes, [1, 1, 1, 1, 1, 1, 1000], :sampling)

  worth = sweep.effective_cases()
  Console.print("{worth.positives} and {worth.negatives.to_fixed(3)}")  // 4 and 1.004

  // This looks precise, but it rests on one negative case.
  Console.print(sweep.estimate_area().standard_error.to_fixed(4))  // 0.0023
}
```

- With sampling weights, an outcome is worth the square of its total weight, divided by the sum of its weights' squares. So 1,000 cases that weigh 1 and three that weigh 1,000 are worth about 5.33. It's from 1 to the number of cases of weight above 0, and exactly that number if they weigh the same.
- With repeats it's the outcome's total weight, and without weights it's the number of its cases.
- You can ask any sweep, even one with too few cases for an interval. The scores play no part, so for a comparison, sweep either scorer with the same outcomes, weights and kind, and ask that.

As a guide, here's how often two equally good scorers got a p-value under 0.05 in one set of studies with 400 positives. It should be 5%.

| The negatives were worth about | 5 | 25 | 50 | 100 |
|-|-|-|-|-|
| False findings | 26% | 9% | 7% | 6% |

## All the calls
| Call | What it gives |
|-|-|
| `Sweep.new(scores, outcomes)` | The sweep, which the calls below read. The cases can be in any order. |
| `Sweep.weighted(scores, outcomes, weights, kind)` | The same, for cases that have [weights](#weights). |
| `sweep.cheapest(costs, limits, places)` | The cheapest cutoff with its counts and cost, or none. You can leave out `limits` and `places`. |
| `sweep.rows` | Each distinct cutoff with its hits, misses, false alarms and correct rejections, from flagging nothing to flagging everything. |
| `sweep.counts_at(cutoff)` | Those four counts at any cutoff, such as one that was chosen on other cases. They have `recall()`, `false_alarm_rate()` and `precision()`. |
| `sweep.roc_curve()` | The cutoff, false alarm rate and recall of each row. |
| `sweep.precision_recall_curve()` | The cutoff, recall and precision of each row that flags something. |
| `sweep.average_precision()` | The area under the precision-recall curve, taken as steps. |
| `sweep.area()` | The area under the ROC curve, as exact counts of ordered, tied and all pairs. `value()` makes it a float. |
| `sweep.estimate_area(confidence)` | That area with its standard error and its confidence interval. The confidence is 0.95 unless you give one, here and in a comparison. |
| `sweep.effective_cases()` | [How many cases](#how-many-cases-you-really-have) the `positives` and the `negatives` are really worth. |
| `compare(first, second, outcomes, confidence)` | Both scorers' areas, the first minus the second with its interval, that difference in standard errors (z), and a two-sided p-value. |
| `compare_weighted(first, second, outcomes, weights, kind, confidence)` | The same, with weights that both scorers share. |

demo/main.stet is a longer example, which `stet build demo/main.stet -o tmp/demo` builds.

**Bad cases fail with a `Problem`.** They're bad if the lists have different sizes, if a score is NaN, or if one outcome has no case. An estimate or a comparison needs two cases of each outcome. Infinite scores are fine. Weights are bad if there are too few or too many, if one is negative, or if their total is over a trillion. [NOTES.md](NOTES.md#problems) says which problem you get if there are several.

**Time and memory go by the cases that you give,** however large their weights are. On one core, 10 million distinct scores take about 0.3 s to sweep and 4 s to compare, or 1.3 s and 7 s with weights. A sweep keeps 48 bytes for each distinct score, and sampling weights add 16 for each case.

## What's proved
The compiler proves everything in this section for all inputs. A case with a weight counts as that many cases.

**The cheapest cutoff.** A cutoff is *permitted* if it's within your limits, and has no more places than you asked for.
- The chosen cutoff is permitted, its counts and cost are true, and no permitted cutoff costs less.
- You only get none if no cutoff is permitted. The default limits rule nothing out.
- Equal costs go to the fewest mistakes, and then to the fewest flagged. So you never get a needless mistake, even one that costs nothing.
- Of the permitted cutoffs that flag the same cases, you get the highest. Without `places`, that's one of the scores or `:above_all`.
- If no score has more places than you asked for, you get the same answer as without asking.

**Counts, curves and area**
- At every cutoff, the four counts are what going through the cases one at a time gives, and they add up to the number of cases.
- Tied scores are never separated, and the rows include every way that a cutoff can divide the cases.
- Each rate divides the right two counts, and is from 0 to 1.
- Each curve has the true rates of its rows, in order. The ROC curve goes from (0, 0) to (1, 1) and never turns back.
- The area's counts of ordered, tied and all pairs are exactly what trying every pair gives.
- `value()` divides the ordered pairs, and half of the tied ones, by all the pairs. For up to 2^60 pairs, it's from 0 to 1.

**Uncertainty and comparison**
- Average precision and each standard error follow the formulas in the claims, from the counts that trying every case or pair gives.
- An interval reaches the same number of standard errors on each side. An area's stops at 0 and 1, and a difference's at -1 and 1.
- A comparison gives each scorer the estimate that it gets alone, subtracts the areas as whole numbers of pairs, and pairs each case with itself.
- Equal areas give a z of 0 and a p-value of 1. Unequal areas whose difference has a standard error of 0 give neither. Otherwise z is the difference over its standard error, and the p-value is `erfc(|z| / sqrt(2))`.

**Weights**
- With either kind, the rows, both curves, the area and the chosen cutoff are those of the cases written out.
- The standard error for sampling weights takes each case of weight above 0 once, with its own weight.
- Without weights an outcome is worth its number of cases, and with repeats its total weight.
- With sampling weights, its worth is worked out by its formula. As an exact fraction, that's from 1 to its number of cases of weight above 0, and is that number if they weigh the same.

**Bad input**
- Cases and weights are refused exactly when they're bad. You get the first `Problem` in [NOTES.md's order](NOTES.md#problems), with the right numbers.
- Every call ends, and none panics, as long as there's enough memory. Your own code can still panic, by making a cost, limit, number of places, confidence, `Counts` or `Area` that's out of range.

## What's only tested
Nothing in this section is proved. The proofs say which float operations are done on which numbers, and not how near the result is to the real number. They also take Stet's own sorting, `ExactSum` and `erfc` on trust.

**The formulas**
- The formulas in the claims are DeLong's, and rounding doesn't spoil them or average precision. The tests use the paper's covariances on generated cases, Hanley and McNeil's CT ratings, and exact answers for ten million cases.
- The formula for sampling weights is [the one in NOTES.md](NOTES.md#weights), and repeats give the estimates and comparisons of the cases written out, up to rounding. The tests use generated cases, and exact answers for four million cases that weigh a trillion.
- An interval reaches the right number of standard errors for its confidence, such as 1.96 for 0.95.

**Rounding**
- A cutoff with so many places is the same number once you've written it out and read it back. The proofs count a number as having p places if it's a whole number divided by 10^p, or so large that floats are further apart than such decimals. The tests compare the two meanings on generated floats, and on the floats around decimals and powers of two.
- `value()` is the nearest float to the fraction for up to 2^52 pairs, and is still from 0 to 1 past 2^60.
- No average precision, standard error, interval, z or p-value is NaN. A p-value is from 0 to 1, and a standard error is exactly 0 when there's no spread.
- The float that `effective_cases` returns keeps the bounds of the exact fraction, and is exactly the number of cases if their sampling weights are equal.

**Scaling weights**
- Scaling one outcome's sampling weights changes no area, standard error, p-value or worth, beyond rounding. Equal ones within each outcome give the unweighted estimates.
- Scaling all the weights scales the counts and costs, and keeps the choice.
- Time and memory don't grow with the weights.

**Checks and messages**
- Passing on a failed check doesn't compile, and a number that's out of range stops your program. The tests try that for every cost, limit, number of places and confidence.
- `Limits`, `Counts` and an `Area` that are out of range are refused as they're read from JSON.
- The default confidence is 0.95, and each `Problem` has the right text.

## If you used an earlier version
`max_flagged` and `places` used to be optional. Write `no_limit` where you had `max_flagged: none` or `places: none`.

Saved `Limits` whose `max_flagged` was none are now refused, so save them again. That's `null` in JSON, and in Stet's binary format it's any that left the limit out.
