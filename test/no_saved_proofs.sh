#!/bin/sh
# Stet saves a proof that took a long search, but `stet add` doesn't copy it. An importer then has
# to search again, and may not find it. Run this after `stet prove`.
set -eu

saved=$(ls proofs/found 2> /dev/null || true)
if [ -n "$saved" ]; then
  echo "Importers won't get these proofs. Add steps until each is quick, and delete its file:" >&2
  echo "$saved" >&2
  exit 1
fi
