# Notes

## Rules that must always hold
1. A date's possible days are exactly the real days that fit all that I said about it. A year never
   cuts a season in two, unless I gave a digit of the month.
2. Combining two accounts keeps exactly the days that both allow, and reports a contradiction if,
   and only if, none remain.
3. Shifting a date moves every possible day by that many days. It never loses a day or adds one.
4. A date worked out from an age has exactly the days that make that age true with some possible day
   of the date that I gave.
5. One date is called certainly earlier only when all its possible days come before all of the
   other's.
6. The least and the greatest time or age that I'm told between two dates can both really happen, and
   no possible one lies outside them.
7. A description claims only what is known. It never rules out a day that's still possible, and has
   the remark exactly when its words allow others.
8. A season is named only when I ask for seasons, so never when a date prints. Its name then stands in
   place of its own three months, in the hemisphere that I chose.
9. A program that imports the package as README.md says can be released, whichever of its calls it uses,
   and even if it says `must not panic` and `must terminate`.

## Other rules that a user would notice
- Up to three stretches of days are listed one by one, where that's shorter or more exact than giving
  their weekday, days, months and years. Lengths are compared before any limit is left out.
- A description that can't be exact leaves out a clause that rules out no more than one day in twenty.
- A description that gives days of the month names each of their months, as in "the 13th of June,
  July, August or September". Without days, more than three months in a row are a range.
- A description writes a year with four digits, and says "the years 1900 to 1909" and not "the 1900s".
- A month or a day that's well written but doesn't exist, such as the month "13", is a
  `Contradiction`, and not `BadDigits`.
- `BadDigits` comes before any `Contradiction`, and quotes the first of the year, the month and the day
  that's badly written.
