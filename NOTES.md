# Notes

## Rules that always hold
1. At every cutoff, the four counts are the true ones, and add up to the number of cases, or to their total weight.
2. Cases with the same score are never separated, and no way to cut the scores is left out.
3. The area is the exact fraction of correctly ordered pairs, counting ties as half.
4. The chosen cutoff is within my limits, and no cutoff within them costs less. I'm only told that there's none when that's so. If I ask for a number of places, that's one of my limits.
5. A cutoff that's written out with the places that I asked for reads back as the same number. If no score has more places than that, I get the answer that I'd get without asking.
6. The uncertainty and the comparison are DeLong's, and pair each case with itself. For sampling weights they follow the [formula below](#weights).
7. With either kind of weight, the counts, curves, area and chosen cutoff are exactly what I'd get by writing each case out as many times as its weight. With repeats, so are the uncertainty and the comparison, up to rounding.
8. With sampling weights, an outcome is worth at least 1 case, and at most its number of cases of weight above 0. If those weigh the same, it's exactly that number.
9. Multiplying all of one outcome's sampling weights by the same number changes no area, standard error, p-value or worth, beyond rounding. With equal sampling weights within each outcome, those are the unweighted ones.
10. Data that can't give an answer is refused with the reason. No case is dropped unless its weight is 0, and no answer is NaN.
11. A limit or number of places that failed its check never gets me a cutoff. Passing on what the check returned doesn't compile.
12. No call panics or runs forever.

## Other rules
README.md gives the rest.

### Cutoffs and limits
- 0.0 and -0.0 are the same score.
- A row's cutoff is one of the given scores, or `:above_all`, and never a point between two scores.
- No cutoff flags a NaN, and a cutoff at NaN flags nothing.
- A limit is compared with the rate as the package reports it, so 4 hits out of 5 meet a `min_recall` of 0.8.
- `no_limit` is the number 2^57 + 1, which is more than any counts can flag. Apart from it, `max_flagged` is from 0 to 2^56.

### Areas and comparisons
- An area below 0.5 is reported as it is. The scorer's direction is never guessed.
- A standard error of 0 gives an interval of one point.
- A p-value that's too small for a float, as when z is over 39, is 0.
- An `Area` that a caller makes needs at least one pair, and no more ordered and tied pairs than pairs. `Counts` need a case of each outcome.

### Problems
- Of several problems, the one reported is the first of these: scores and outcomes differ in number, the number of weights differs, the first NaN, the first negative weight, too large a total weight, no positives, no negatives, too few cases.
- A comparison checks the first scorer and the weights for all of those before the second scorer, and doesn't say which scorer is at fault. So a negative weight is reported ahead of a NaN that only the second scorer has.
- A case of weight 0 still counts in a problem's index. An outcome whose weights are all 0 has no case.
- A refusal for too few cases gives each outcome's total weight for repeats, and its number of cases of weight above 0 for sampling weights.

### Weights
- For sampling weights, let V be the share of the other outcome's weight that a case is correctly ordered with, ties as half, and A the area. An outcome with m cases of weight above 0 and a total weight of W adds m / (m − 1) × Σ (weight × (V − A) / W)² to the variance. In a comparison, V and A are the first scorer's minus the second's.
- No interval, p-value or refusal goes by how many cases an outcome is worth.
