#!/bin/sh
# A release proves the claims that its own calls depend on, and its search differs with the program.
# So this releases each call by itself, from nothing. It takes about ten minutes.
. test/callers/helpers.sh

# A caller's own claims may depend on any of the package's.
echo 'all the claims, in a caller'
new_caller "$(program_that_calls "$(cat "$calls")")"
quietly prove deps

while read -r line <&3; do
  check_release "${line% => *}" "$(program_that_calls "$line")" "${line#* => }"
done 3< "$calls"
