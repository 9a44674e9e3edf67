#!/bin/sh
# An importer's `must not panic` and `must terminate` only get what `stet check` proves. The
# package's own lines also accept what's left to the prover of claims, so this checks that no guard
# or loop is. State what a guard needs in a type, a `where`, a plain `require` or a short claim.
set -eu

report=$(stet check -v partial_dates.stet 2>&1) || { echo "$report" >&2; exit 1; }
if echo "$report" | grep -E '\.stet:[0-9]+' >&2; then exit 1; fi
