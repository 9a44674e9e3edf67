// Proposes the facts that are worth saying of a set of days.

part candidates_lemmas

import time { Date, Day, Month, Year }
import ../core/day_set { DaySet }
import ../core/digits
import ../core/plain { resembles }
import ./facts { Fact, MonthDay, are_narrowest_first }
import ./survey { Survey, are_shared_digits, shared_digits }

// Whether the date fits each of these facts that's true of the whole set.
pub spec fn fits_the_true_ones(facts: [Fact], days: DaySet, date: Date) -> Bool {
  every fact in facts {
    if fact.holds_of_all(days) { fact.holds(date) }
  }
}

// Proposes facts that fit these days closely, beginning with those that are the clumsiest to say.
// They needn't all be true, since `outline` checks each one.
pub fn of(days: DaySet) -> List<Fact> {
  require not days.is_empty()
  claim every date: Date {
    if fits_the_true_ones(result, days, date) { resembles(date, days) }
  }

  claim are_narrowest_first(result)
  claim every fact in result {
    fact.is_within_years(
      Date.from_day_number(days.first()).year,
      Date.from_day_number(days.last()).year,
    )
  }

  first = Date.from_day_number(days.first())
  last = Date.from_day_number(days.last())
  seen = Survey.of(days)
  days_of_month = seen.days_of_month()

  // A weekday leaves holes among the days of the month, which the unbroken range reads better
  // without.
  day_range = without_holes(days_of_month)
  prove Fact.days_of_month(days_of_month).implies(:days_of_month(day_range))

  months = seen.months()
  form = shared_digits(seen.years)
  prove every day in days_of_month {
    any date: Date { days.includes_date(date) and date.day == day }
  } by {
    prove any month_day in seen.month_days { month_day.1 == day }
  }

  proof resembles_by_parts(days, first, last, seen.years, form, months, days_of_month)
  [
    :days_of_month(days_of_month),
    :year_digits(form),
    :between(first, last),
    shortest_part_of_year(seen.month_days),
    :days_of_month(day_range),
    :months(months),
    :weekday(first.weekday()),
  ]
}

// Returns every day from the first of these to the last.
fn without_holes(days: [Day]) -> List<Day> {
  claim every day: Day {
    result.has(day) == (not days.is_empty() and days[0] <= day <= days[days.size - 1])
  }

  // The list is never empty, but `stet check` can't see that in a survey. So a `require` would
  // leave a guard, which would stop a release under `must not panic`.
  if days.is_empty() { return [] }
  var filled = List<Day>()
  for day in days[0]..days[days.size - 1] + 1 { filled.push(day) }
  filled
}

// The year is a circle, so the shortest part that has all these days leaves out their widest gap.
fn shortest_part_of_year(month_days: [MonthDay]) -> Fact {
  claim result is :part_of_year(_, _)

  // This never happens, and is here for `stet check`, as in `without_holes`. With no days there are
  // no gaps between them, so it's the whole year.
  if month_days.is_empty() { return :part_of_year((1, 1), (12, 31)) }
  var from = month_days[0], to = month_days[month_days.size - 1]
  var widest_gap = place_in_year(from) + 366 - place_in_year(to)
  for at in 1..month_days.size {
    gap = place_in_year(month_days[at]) - place_in_year(month_days[at - 1])
    if gap > widest_gap {
      widest_gap = gap
      from = month_days[at]
      to = month_days[at - 1]
    }
  }

  :part_of_year(from, to)
}

// Numbers the days of a leap year, so that each is one more than the day before.
fn place_in_year(month_day: MonthDay) -> Int {
  Date { year: 2000, month: month_day.0, day: 1 }.day_number() + month_day.1
}
