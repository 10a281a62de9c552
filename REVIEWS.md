# Reviews

## 2027-01-07, at 9760d6e
**No bug found.**

### What I tried
- **120,000 generated inputs,** through a built caller, against a separate model in exact fractions. It checked the rows, both curves, `counts_at`, the area, average precision, the choice, estimates, comparisons and refusals, and that a cutoff reads back once it's written out. All agreed, with standard errors to 14 digits. The inputs had:
  - no weights or either kind, weights of 0, and totals of 10^12 and one more
  - many ties, both zeros, infinities, NaNs, and the smallest and largest floats
  - 0 to 9 places, on floats next to a decimal and around 2^53 / 10^places
  - all four limits together, and costs from 0 to 2^63 − 1
  - a second scorer that's the same as the first, nearly the same, or its opposite
- **10 million cases** in 11 shapes, such as sorted, reversed, all tied and one outlier. None was slow: at worst 0.4 s to sweep, 1.2 s with weights, 3.9 s to compare and 7.3 s with weights.
- **README.md's three examples,** in a new project after `stet add`, and the demo. The examples print what their comments say.

### For the owner to decide
README.md or NOTES.md names each of these, so none is a bug, but each could hurt a user.

1. **A bad number of places or `max_flagged` can silently become no limit.** `Places.of` and `Size.of` return none for a bad number, and `cheapest` takes none to mean no limit, so passing one straight on compiles. Take the scores 0.913, 0.826, 0.647, 0.647, 0.358, 0.104, with outcomes true, false and so on, and a miss costing 10 and a false alarm 1. `places: Places.of(10)` gives 0.358. So does `max_flagged: Size.of(-1)`, as from a budget that's overspent, and that flags five cases where a limit of 0 flags none. README.md warns of this for places only. Should such a call be refused?
2. **Too few places can give a useless cutoff, with no sign that more would help.** With those costs, positives at 0.9999 and 0.9998 and negatives at 0.991 and 0.99 are split perfectly by the usual answer. Two places give 0.99, which flags everything. The counts and cost show it, but only a second call shows what was lost. Should the answer say so?

You've already chosen to keep these two:

3. **A standard error of 0 claims certainty.** The scores 4, 3, 2, 1 with outcomes true, true, false, false get a 95% interval of 1 to 1. So does their lead over the opposite scorer, though it has no p-value.
4. **A precision that no score reaches gives a choice, and not none.** The scores 0.9, 0.8, 0.6, 0.1 with outcomes false, true, true, false and a `min_precision` of 0.9 give `:above_all`. A caller who only checks for none goes live with a rule that flags nothing.
