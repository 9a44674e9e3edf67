#!/bin/sh
# Releases some typical programs that import the package, each from nothing. It takes a few minutes.
. test/callers/helpers.sh

birth='a day from 2 March 1850 to 31 March 1851'
check_release 'a birth from an age' "$(program_with \
  'death = PartialDate(Account { year: "1923", month: "03" })' \
  'Console.print("{death.birth_if_aged(Age(72, :years))}")')" \
  "$birth"

check_release 'an event from an age' "$(program_with \
  'birth = PartialDate(Account { year: "1850", month: "03" })' \
  'Console.print("{birth.event_at_age(Age(72, :years))}")')" \
  'a day from 1 March 1922 to 30 March 1923'

ages=$(readme_example '## Working with ages')
check_release "README.md's example of ages" "$ages" \
  "$birth" 'a day from 16 March 1850 to 18 May 1851' '71 to 73 years'

for command in 'prove' 'prove --thorough'; do
  echo "the same, with stet $command"
  new_caller "$ages"
  quietly $command
done

first_example=$(readme_example '## Getting started')
for line in 'must terminate' 'must not panic' 'must only panic explicitly' ''; do
  check_release "README.md's first example, under '$line'" "$line
$first_example" \
    'a Tuesday in March 1923' 'a Sunday from 15 April to 6 May in 1923' 'certainly earlier' \
    'from 432 days later to 544 days later'
done
