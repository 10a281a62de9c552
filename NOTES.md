# Notes

## Open questions
The spec leaves these open. Each has the answer that the package gives today.

- **Which limits can be set?** A floor on recall, a floor on precision, a ceiling on the false alarm rate and a ceiling on the number of flagged cases.
- **Does flagging nothing meet a floor on precision?** Yes, since it raises no false alarm. A floor on recall rules it out. So a precision that no score reaches gives `:above_all`, where it could give none.
- **Can a cost have a fraction?** No. Costs are whole numbers in any unit, such as cents, so that rounding never decides which cutoff is cheapest.
- **What's the p-value when the areas differ but DeLong's standard error is 0?** There is none. The formula would give 0, and so claim certainty from as few as four cases.
- **What's the interval when the standard error is 0?** One point, as the formula gives, though that claims certainty too. With 10 cases of each outcome and a true area of 0.95, about one sample in five gets an interval of 1 to 1. A difference can get 0.5 to 0.5 while its p-value is none. The alternative is to give no interval there.
- **Should `compare` say which scorer is at fault?** It doesn't, so "the score at index 1 is NaN" may be about either. Saying so would change the type that it fails with.

## Rules that always hold
1. At every cutoff, the four counts are the true ones, and add up to the number of cases.
2. Cases with the same score are never separated, and no way to cut the scores is left out.
3. The area is the exact fraction of correctly ordered pairs, counting ties as half.
4. The chosen cutoff is within my limits, and no cutoff within them costs less.
5. I'm only told that no cutoff is within my limits when that's so.
6. The uncertainty and the comparison are DeLong's, and pair each case with itself.
7. Data that can't give an answer is refused with the reason. No case is dropped, and no answer is NaN.
8. No call panics or runs forever.

## Other rules
- 0.0 and -0.0 are the same score.
- A cutoff is always one of the given scores, or `:above_all`, and never a point between two scores.
- No cutoff flags a NaN, and a cutoff at NaN flags nothing.
- An `Area` that a caller makes needs at least one pair, and no more ordered and tied pairs than pairs. `Counts` need a case of each outcome. Making any other panics, and reading one, as from JSON, fails.
- An area below 0.5 is reported as it is. The scorer's direction is never guessed.
- A limit is compared with the rate as the package reports it, so 4 hits out of 5 meet a `min_recall` of 0.8.
- An area's interval stops at 0 and 1, and a difference's at -1 and 1.
- Two scorers with equal areas get a z of 0 and a p-value of 1, even if the standard error is 0.
- A p-value that's too small for a float, as when z is over 39, is 0.
- Of several problems, the one reported is the first of these: the sizes differ, the first NaN, no positives, no negatives, too few cases.
- `compare` checks the first scorer for all of those before the second.
