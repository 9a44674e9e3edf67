// Dates with missing digits, vague seasons or bounds, whose arithmetic and comparisons keep track
// of exactly which days remain possible.

pub module
