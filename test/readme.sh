#!/bin/sh
# Follows README.md from an empty folder, and checks that each example prints what it shows.
. test/callers/helpers.sh

mkdir "$work/newcomer"
cd "$work/newcomer"
readme_block '## Getting started' sh | sed 's/PATH_TO_THIS_PACKAGE/"$1"/' > "$work/commands"
sh -e "$work/commands" "$package" > "$work/log" 2>&1 || { cat "$work/log" >&2; fail 'the commands'; }

for heading in '## Getting started' '## Saying the season' '## Working with ages'; do
  readme_example "$heading" > src/main.stet
  stet run > "$work/printed"
  readme_block "$heading" text | diff - "$work/printed" || fail "the example under $heading"
done
