// Finds the days of the calendar that pass a test.

import time { Date, DayNumber, Year }
import ./day_set { DaySet, Run }

// Returns the days from `first` to `last` that pass both tests. Years have a test of their own, so
// that one which can't match is skipped whole.
pub fn days_where(
  first: Date,
  last: Date,
  keeps_year: pure fn(Year) -> Bool,
  keeps: pure fn(Date) -> Bool,
) -> DaySet {
  claim every date: Date {
    result.includes(date.day_number())
      == (first <= date <= last and keeps_year(date.year) and keeps(date))
  }

  var found = DaySet.empty()
  var day: Int = first.day_number()
  while day <= last.day_number() {
    invariant day >= first.day_number()

    invariant every other: Date {
      found.includes(other.day_number())
        == (first <= other <= last
          and other.day_number() < day
          and keeps_year(other.year)
          and keeps(other))
    }

    decreases last.day_number() - day

    date = Date.from_day_number(day)
    if keeps_year(date.year) {
      if keeps(date) { found.append(Run { first: day, last: day }) }
      day += 1
    } else {
      year_end = Date { year: date.year, month: 12, day: 31 }
      day = year_end.day_number() + 1
    }
  }

  found
}
