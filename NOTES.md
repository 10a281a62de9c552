# Notes

## Open questions
None.

## Rules that always hold
1. At every cutoff, the four counts are the true ones, and add up to the number of cases, or to their total weight.
2. Cases with the same score are never separated, and no way to cut the scores is left out.
3. The area is the exact fraction of correctly ordered pairs, counting ties as half. A pair counts as the product of its two weights.
4. The chosen cutoff is within my limits, and no cutoff within them costs less. If I ask for a number of places, that's one of my limits, here and in rule 5.
5. I'm only told that no cutoff is within my limits when that's so.
6. The uncertainty and the comparison are DeLong's, and pair each case with itself. For repeats they're those of the cases written out, up to rounding. For sampling weights they follow the formula below.
7. Data that can't give an answer is refused with the reason. No case is dropped unless its weight is 0, and no answer is NaN.
8. No call panics or runs forever.
9. With either kind of weight, the counts, curves, area and chosen cutoff are exactly what I'd get by writing each case out as many times as its weight.
10. Multiplying all of one outcome's sampling weights by the same number changes no area, standard error or p-value, beyond rounding. With equal sampling weights within each outcome, those are the unweighted ones.
11. The cutoff that I get has no more places than I asked for. Written out with that many and read back, it's the same number.
12. If no score has more places than I asked for, the answer is the one that I'd get without asking.
13. A limit or number of places that failed its check never gets me a cutoff. Passing on what the check returned doesn't compile.
14. With sampling weights, an outcome is worth at least 1 case, and at most its number of cases of weight above 0. If those weigh the same, it's exactly that number. Multiplying its weights by one number changes nothing beyond rounding.

## Other rules
- 0.0 and -0.0 are the same score.
- A row's cutoff is one of the given scores, or `:above_all`, and never a point between two scores. So is the chosen cutoff, unless I ask for a number of places.
- No cutoff flags a NaN, and a cutoff at NaN flags nothing.
- An `Area` that a caller makes needs at least one pair, and no more ordered and tied pairs than pairs. `Counts` need a case of each outcome. Making any other panics, and reading one, as from JSON, fails.
- An area below 0.5 is reported as it is. The scorer's direction is never guessed.
- The limits are a floor on recall, a floor on precision, a ceiling on the false alarm rate and a ceiling on the number flagged.
- `no_limit` is the number 2^57 + 1, which is more than any counts can flag. Apart from it, `max_flagged` is from 0 to 2^56.
- A limit is compared with the rate as the package reports it, so 4 hits out of 5 meet a `min_recall` of 0.8.
- Flagging nothing meets any floor on precision, so a precision that no score reaches gives `:above_all`. A floor on recall rules that out.
- Costs are whole numbers, so that rounding never decides which cutoff is cheapest.
- An area's interval stops at 0 and 1, and a difference's at -1 and 1.
- A standard error of 0 gives an interval of one point.
- Two scorers with equal areas get a z of 0 and a p-value of 1, even if the standard error is 0. If their areas differ and it's 0, there's no z and no p-value.
- A p-value that's too small for a float, as when z is over 39, is 0.
- Of several problems, the one reported is the first of these: scores and outcomes differ in number, the number of weights differs, the first NaN, the first negative weight, too large a total weight, no positives, no negatives, too few cases.
- A comparison checks the first scorer and the weights for all of those before the second scorer, and doesn't say which scorer is at fault. So a negative weight is reported ahead of a NaN that only the second scorer has.

### Decimal places
- When I ask for the cheapest cutoff, I can say how many decimal places it may have, from 0 to 9. Any other number but `no_limit` is treated like a limit that's out of range.
- A number has at most that many places if it's what some decimal with that many places reads as. Whole numbers of any size have none, and nor do the two infinities.
- Where several cutoffs with that many places flag the same cases, I get the highest. Cases of weight 0 play no part in that. Flagging nothing is always `:above_all`.

### Weights
- A weight is a whole number from 0 up, and they add up to at most 10^12. The caller says whether they're repeats or sampling weights. Both scorers of a comparison share them.
- A case counts as many times as its weight, in every count, rate, curve, cost and limit, in average precision and in the choice among equal costs. Time and memory go by the cases given.
- A case of weight 0 counts for nothing, and a score that only such cases have gives no cutoff. Its score still mustn't be NaN, and it still counts in a problem's index. An outcome whose weights are all 0 has no case.
- For sampling weights, let V be the share of the other outcome's weight that a case is correctly ordered with, ties as half, and A the area. An outcome with m cases of weight above 0 and a total weight of W adds m / (m − 1) × Σ (weight × (V − A) / W)² to the variance. In a comparison, V and A are the first scorer's minus the second's. No spread gives exactly 0.
- Uncertainty needs two cases of each outcome: a total weight of 2 for repeats, and two cases of weight above 0 for sampling weights. The refusal gives the numbers counted that way.
- With sampling weights, an outcome is worth (Σ weight)² / Σ weight² cases, which needn't be whole. With repeats it's worth its total weight, and without weights its number of cases. Any sweep can say, even with too few cases for an interval. No interval, p-value or refusal goes by that number.
