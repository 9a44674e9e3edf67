# Partly Known Dates

A Stet package for dates with missing digits, vague seasons or bounds. It keeps track of exactly
which days remain possible.
