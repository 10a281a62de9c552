# Notes

## Open questions
The spec leaves these open. Each has the answer that the package gives today.

- **Which limits can be set?** A floor on recall, a floor on precision, a ceiling on the false alarm rate and a ceiling on the number of flagged cases.
- **Does flagging nothing meet a floor on precision?** Yes, since it raises no false alarm. A floor on recall rules it out.
- **Can a cost have a fraction?** No. Costs are whole numbers in any unit, such as cents, so that rounding never decides which cutoff is cheapest.
- **What's the p-value when the areas differ but DeLong's standard error is 0?** There is none. The formula would give 0, and so claim certainty from as few as four cases.

## Rules that always hold
1. At every cutoff, the four counts are the true ones, and add up to the number of cases.
2. Cases with the same score are never separated, and no way to cut the scores is left out.
3. The area is the exact fraction of correctly ordered pairs, counting ties as half.
4. The chosen cutoff is within my limits, and no cutoff within them costs less.
5. I'm only told that no cutoff is within my limits when that's so.
6. The uncertainty and the comparison are DeLong's, and pair each case with itself.
7. Data that can't give an answer is refused with the reason. No case is dropped, and no answer is NaN.
