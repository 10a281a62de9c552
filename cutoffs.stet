// Builds ROC and precision-recall curves from scored cases, compares two scorers by DeLong's method
// and picks the cheapest cutoff under stated costs.
//
// Each case has a score and a true outcome. It's positive if the outcome is true, and a higher
// score means that the scorer thinks so more strongly. Start with `Sweep.new(scores, outcomes)`, or
// with `Sweep.weighted` if a case stands for many.

pub module

must not panic
must terminate

import math
import sorted/numbers

// The sweep, and what's read straight from its rows.
part src/cases
part src/counts
part src/sweep
part src/weights
part src/curves
part src/area
part src/effective_cases

// The cheapest cutoff.
part src/places
part src/choice

// The uncertainty, and the comparison of two scorers.
part src/normal
part src/placements
part src/variance
part src/delong
part src/comparison

// These are only for claims and proofs.
part src/floats
part src/written_out
part src/choice_spec
part src/variance_spec
part src/weighted_variance_spec
