# Reviews

## 2027-01-07, at 9760d6e
**No bug found.**

### What I tried
- **120,000 generated inputs,** through a built caller, against a separate model in exact fractions. It checked the rows, both curves, `counts_at`, the area, average precision, the choice, estimates, comparisons and refusals, and that a cutoff reads back once it's written out. All agreed, with standard errors to 14 digits. The inputs had:
  - no weights or either kind, weights of 0, and totals of 10^12 and one more
  - many ties, both zeros, infinities, NaNs, and the smallest and largest floats
  - 0 to 9 places, on floats next to a decimal and around 2^53 / 10^places
  - all four limits together, and costs from 0 to 2^63 − 1
  - a second scorer that's the same as the first, nearly the same, or its opposite
- **10 million cases** in 11 shapes, such as sorted, reversed, all tied and one outlier. None was slow: at worst 0.4 s to sweep, 1.2 s with weights, 3.9 s to compare and 7.3 s with weights.
- **README.md's three examples,** in a new project after `stet add`, and the demo. The examples print what their comments say.

### For the owner to decide
README.md or NOTES.md names each of these, so none is a bug, but each could hurt a user.

1. **A bad number of places or `max_flagged` can silently become no limit.** `Places.of` and `Size.of` return none for a bad number, and `cheapest` takes none to mean no limit, so passing one straight on compiles. Take the scores 0.913, 0.826, 0.647, 0.647, 0.358, 0.104, with outcomes true, false and so on, and a miss costing 10 and a false alarm 1. `places: Places.of(10)` gives 0.358. So does `max_flagged: Size.of(-1)`, as from a budget that's overspent, and that flags five cases where a limit of 0 flags none. README.md warns of this for places only. Should such a call be refused?
2. **Too few places can give a useless cutoff, with no sign that more would help.** With those costs, positives at 0.9999 and 0.9998 and negatives at 0.991 and 0.99 are split perfectly by the usual answer. Two places give 0.99, which flags everything. The counts and cost show it, but only a second call shows what was lost. Should the answer say so?

You've already chosen to keep these two:

3. **A standard error of 0 claims certainty.** The scores 4, 3, 2, 1 with outcomes true, true, false, false get a 95% interval of 1 to 1. So does their lead over the opposite scorer, though it has no p-value.
4. **A precision that no score reaches gives a choice, and not none.** The scores 0.9, 0.8, 0.6, 0.1 with outcomes false, true, true, false and a `min_precision` of 0.9 give `:above_all`. A caller who only checks for none goes live with a rule that flags nothing.

## 2027-01-07, a second review, at a3fd3d6
**No bug found.** I looked where the first review didn't.

### What I tried
- **1,152 inputs of 15 to 131,073 cases,** with sizes at and next to each power of two, where a sort may change its method. They had 12 shapes, such as random bits, neighboring floats, mostly 0.0 and -0.0, and saturated probabilities, with no weights or either kind. The rows, areas, estimates, comparisons and choices all agreed with a separate model in exact fractions.
- **Intervals and p-values against 60-digit arithmetic,** for confidences from 1e-300 to the last float below 1, and for z up to 41. All agreed. A p-value first becomes 0 at a z of about 38.5.
- **Other builds.** JavaScript, WebAssembly and a development build printed just what the native build did, on the 1,044 smaller inputs. A project that adds the package passes `stet release` and `stet prove deps`.
- **JSON.** Choices, curves and comparisons read back the same, even with an infinite cutoff. Limits, places, confidences and counts that are out of range are refused as they're read.
- **Memory, time and sharing.** A sweep keeps the 48 and 16 bytes that README.md gives, and 200,000 small comparisons leak nothing. On 10 million scores, `cheapest` without places takes 0.08 to 0.17 s, against 0.08 to 0.15 s before the ticket, and at most 0.25 s with places. Eight tasks that share a sweep get the answers that they get alone.
- **Whether 95% means 95%,** on at least 2,000 simulated studies of each design, with a known area and two equally good scorers. With no weights, with one negative case in 20 kept, and with one low-scoring negative in 50 kept, about 95% of intervals held the true area and about 5% of p-values were under 0.05. One design did worse, and is point 5.

### For the owner to decide
Points 1 to 4 above still stand. This one follows the formula in NOTES.md, so it isn't a bug.

5. **If a few cases carry most of an outcome's sampling weight, intervals are too narrow and p-values too small, however many other cases there are.** I kept all 400 positives, and of 4,000 negatives all the high-scoring ones and one in 1,000 of the rest. That's about 1,040 cases, of which about three weigh 1,000. The 95% interval held the true area 84% of the time, and equally good scorers got a p-value under 0.05 in 25% of studies. For a small example, take positives at 0.9, 0.8, 0.7 and 0.6 and negatives at 0.95 and 0.75, each of weight 1, and a negative at 0.1 of weight 1,000. The interval is 0.994 to 1, which rests on that one case. README.md warns of "a few cases", but a user with a thousand won't think that's them. Should it warn of uneven weights too, or should an estimate say how many cases it's really worth?
