#!/bin/sh
# An importer's `must terminate` only gets what `stet check` proves. The package's own line also
# accepts what's left to the prover of claims, so this checks that nothing is.
set -eu

report=$(stet check -v partial_dates.stet 2>&1) || { echo "$report" >&2; exit 1; }
if echo "$report" | grep -E 'this ends|may-not-terminate' >&2; then exit 1; fi
