#!/bin/sh
# Releases a program that makes every call, and says that it ends and doesn't panic.
. test/callers/helpers.sh

check_release 'every call' "must not panic
must terminate
$(program_that_calls "$(cat "$calls")")" "$(sed 's/.* => //' "$calls")"
